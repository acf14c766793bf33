<!doctype html>
<html lang="en">
<head>
  <meta charset="utf-8">
  <meta name="viewport" content="width=device-width, initial-scale=1">
  <title>The Last Water Hole</title>
  <meta name="description" content="A puzzle. Dry an oasis a square at a time, until rival animals drink from separate pools.">
  <meta name="theme-color" content="#1f1420">
  <link rel="icon" href="/icon.svg">
  %SCRIPTS%
  %STYLES%
</head>
<body></body>
</html>
