<!doctype html>
<html lang="en">
<head>
  <meta charset="utf-8">
  <meta name="viewport" content="width=device-width, initial-scale=1">
  <title>Nothing Lost in the Fridge</title>
  <meta name="description" content="Pack a fridge shelf so that every label can be seen. Whatever can't be seen grows fur.">
  <meta name="theme-color" content="#14232f">
  <link rel="icon" href="/icon.svg">
  %SCRIPTS%
  %STYLES%
</head>
<body></body>
</html>
