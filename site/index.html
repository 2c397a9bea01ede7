<!doctype html>
<html lang="en">
<head>
  <meta charset="utf-8">
  <meta name="viewport" content="width=device-width, initial-scale=1">
  <meta name="description" content="Ease a blade into a block of mica, peel leaves of just the right color, and make a lantern of them.">
  <meta name="theme-color" content="#0d0b12">
  <link rel="icon" href="/icon.svg">
  <title>Leaves of Mica</title>
  %SCRIPTS%
  %STYLES%
</head>
<body></body>
</html>
