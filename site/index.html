<!doctype html>
<html lang="en">
<head>
  <meta charset="utf-8">
  <meta name="viewport" content="width=device-width, initial-scale=1">
  <title>Broom and Tap Shoes</title>
  <meta name="description" content="A silent rhythm game. Knock on the ceiling until the dancer upstairs fills every beat once.">
  <link rel="icon" href="/icon.svg">
  %SCRIPTS%
  %STYLES%
</head>
<body></body>
</html>
