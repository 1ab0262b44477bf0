@import "stet/look";

@palette { color: #e39a5f; gray: warm }

:root {
  --radius: 0.7rem;
  --font-heading: "Iowan Old Style", "Palatino Linotype", Palatino, Georgia, "Liberation Serif", serif;
  --clay: #d98a58;
  --gold: #ffd27a;
  --wall: #191310;
}

.page {
  display: grid;
  grid-template-rows: auto minmax(0, 1fr);
  height: 100dvh;
  min-height: 36rem;
  background: var(--wall);
}

.page > header {
  display: flex;
  align-items: center;
  gap: 0.5rem 1.5rem;
  min-height: 3.3rem;
  padding: 0.3rem 1.25rem;
  border-bottom: 1px solid rgb(255 255 255 / 0.08);
}

h1 {
  margin: 0;
  font-size: 1.35rem;
  font-weight: 600;
  white-space: nowrap;
}

h2 {
  font-family: var(--font-heading);
}

h1 i {
  color: var(--clay);
  font-weight: 400;
}

[role="tablist"] {
  gap: 0.2rem;
  margin-left: auto;
  border: 0;
  box-shadow: none;
}

[role="tab"] {
  min-width: 2.6rem;
  min-height: 2.6rem;
  margin: 0;
  padding: 0;
  border: 0;
  border-radius: 0.6rem;
  box-shadow: none;
  justify-content: center;
}

[role="tab"][aria-selected="true"] {
  background: rgb(217 138 88 / 0.22);
}

.workshop {
  display: grid;
  height: 100%;
  margin: 0;
  padding: 0;
  grid-template-columns: minmax(0, 1fr) clamp(22rem, 25vw, 32rem);
  grid-template-rows: minmax(0, 1fr);
}

/* The floorboards, under a lamp. The canvas is clear wherever nothing stands on them. */
.room {
  position: relative;
  display: grid;
  grid-template-rows: minmax(0, 1fr) auto;
  padding-block: 0.75rem 1rem;
  background:
    radial-gradient(ellipse 70% 66% at 48% 44%, rgb(255 200 140 / 0.22), rgb(25 19 16 / 0.1) 65%, rgb(25 19 16 / 0.75)),
    repeating-linear-gradient(180deg, rgb(0 0 0 / 0.3) 0 2px, transparent 2px 74px),
    repeating-linear-gradient(180deg, #3a2a1f 0 74px, #33251b 74px 148px, #3e2d21 148px 222px, #36271d 222px 296px);
}

.stage {
  position: relative;
}

aside {
  display: flex;
  flex-direction: column;
  gap: 0.8rem;
  padding: 0.9rem 1.25rem;
  border-left: 1px solid rgb(255 255 255 / 0.08);
  overflow-y: auto;
}

.sliders {
  display: grid;
  grid-template-columns: 1fr 1fr;
  gap: 0.3rem 1rem;
  margin: 0;
  padding: 0;
  border: 0;
}

.sliders legend {
  margin-bottom: 0.2rem;
  padding: 0;
  font-family: var(--font-heading);
  font-size: 1rem;
  font-weight: 600;
}

button[aria-pressed="true"] {
  background: #2d5566;
  color: white;
}

.switches {
  margin-left: auto;
  display: flex;
  gap: 0.2rem;
}

/* On a narrow screen the page scrolls, with the wheel and its pedals together at the top. */
@media (max-width: 60rem) {
  .page {
    display: block;
    height: auto;
    min-height: 100dvh;
  }

  .page > header {
    flex-wrap: wrap;
    gap: 0;
    padding: 0.3rem 0.6rem;
  }

  h1 {
    font-size: clamp(0.9rem, 4.4vw, 1.35rem);
  }

  [role="tablist"] {
    order: 1;
    flex-basis: 100%;
    justify-content: space-between;
    gap: 0;
  }

  [role="tab"] {
    min-width: 0;
  }

  .workshop {
    display: block;
    height: auto;
  }

  .room {
    grid-template-rows: none;
    grid-template-columns: minmax(0, 1fr);
    padding-top: 0;
  }

  .stage {
    height: min(88vw, max(100dvh - 16rem, 15rem));
  }

  aside {
    max-width: 36rem;
    margin-inline: auto;
    border: 0;
  }
}

/* A phone on its side has a header of one line, and its captions and pedals beside the wheel. */
@media (max-width: 60rem) and (max-height: 31rem) and (orientation: landscape) {
  .page > header {
    flex-wrap: nowrap;
    gap: 0.5rem;
    height: 3rem;
    min-height: 0;
    padding-block: 0;
  }

  h1 {
    font-size: clamp(0.7rem, 2.1vw, 1.2rem);
    line-height: 1.1;
    white-space: normal;
  }

  [role="tablist"] {
    order: 0;
    flex: 1 0 auto;
  }

  .room:has(.pedals) {
    grid-template-rows: minmax(0, 1fr) auto;
    grid-template-columns: minmax(0, 1fr) clamp(15rem, 36vw, 20rem);
    height: calc(100dvh - 3rem);
    padding: 0;
  }

  .room:has(.pedals) .stage {
    grid-area: 1 / 1 / 3;
    height: auto;
  }
}
