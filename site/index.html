<!doctype html>
<html lang="en">
<head>
  <meta charset="utf-8">
  <meta name="viewport" content="width=device-width, initial-scale=1">
  <title>The Cheese Cave Robot</title>
  <meta name="description" content="A puzzle: program a cart with no clock and no memory to turn, wash and ship cheeses on time.">
  %SCRIPTS%
  %STYLES%
</head>
<body></body>
</html>
