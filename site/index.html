<!doctype html>
<html lang="en">
<head>
  <meta charset="utf-8">
  <meta name="viewport" content="width=device-width, initial-scale=1">
  <title>Rain on the Awning</title>
  <meta name="description" content="Poke a sagging awning in the rain, and hear its drumming change.">
  %SCRIPTS%
  %STYLES%
</head>
<body></body>
</html>
