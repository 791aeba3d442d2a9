<!doctype html>
<html lang="en">
<head>
  <meta charset="utf-8">
  <meta name="viewport" content="width=device-width, initial-scale=1">
  <title>Mind the Doorknob</title>
  <meta name="description" content="One shove, one slipper, and a house full of static. Spare the cat.">
  <meta name="theme-color" content="#191528">
  <link rel="icon" href="./icon.svg">
  %SCRIPTS%
  %STYLES%
</head>
<body></body>
</html>
