<!doctype html>
<html lang="en">
<head>
  <meta charset="utf-8">
  <meta name="viewport" content="width=device-width, initial-scale=1">
  <title>Marbles on the Potter’s Wheel</title>
  <meta name="description" content="Roll marbles across a coasting potter’s wheel, and learn where their circles end.">
  %SCRIPTS%
  %STYLES%
</head>
<body></body>
</html>
