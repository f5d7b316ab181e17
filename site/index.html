<!doctype html>
<html lang="en">
<head>
  <meta charset="utf-8">
  <meta name="viewport" content="width=device-width, initial-scale=1">
  <title>Courtyard of Woven Stars</title>
  <meta name="description" content="Lay the five girih tiles, and watch their lines weave into stars, paths and ribbons of water.">
  <link rel="icon" href="/icon.svg">
  %SCRIPTS%
  %STYLES%
</head>
<body></body>
</html>
