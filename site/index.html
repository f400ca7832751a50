<!doctype html>
<html lang="en">
<head>
  <meta charset="utf-8">
  <meta name="viewport" content="width=device-width, initial-scale=1">
  <title>Sketch Your Uncertainty</title>
  <meta name="description" content="Shape a probability curve, check it against even bets, and get the order that it implies.">
  %SCRIPTS%
  %STYLES%
</head>
<body></body>
</html>
