<!doctype html>
<html lang="en">
<head>
  <meta charset="utf-8">
  <meta name="viewport" content="width=device-width, initial-scale=1">
  <title>Tell It Like Last Time</title>
  <meta name="description" content="Retell a bedtime story for two weeks, to a child who notices every change.">
  <link rel="icon" href="/moon.svg">
  %SCRIPTS%
  %STYLES%
</head>
<body></body>
</html>
