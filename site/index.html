<!doctype html>
<html lang="en">
<head>
  <meta charset="utf-8">
  <meta name="viewport" content="width=device-width, initial-scale=1">
  <title>Knock the Mirrors Round</title>
  <meta name="description" content="Bank a ball through a field of pivoting mirrors, until their beams meet on the tower.">
  <meta name="theme-color" content="#121a27">
  <link rel="icon" href="/icon.svg">
  %SCRIPTS%
  %STYLES%
</head>
<body></body>
</html>
