<!doctype html>
<html lang="en">
<head>
  <meta charset="utf-8">
  <meta name="viewport" content="width=device-width, initial-scale=1">
  <title>Cross It Off</title>
  <meta name="description" content="Run a bistro from its chalkboard alone, and make the pantry last through the rush.">
  <meta name="theme-color" content="#2b1618">
  <link rel="icon" href="/icon.svg">
  %SCRIPTS%
  %STYLES%
</head>
<body></body>
</html>
