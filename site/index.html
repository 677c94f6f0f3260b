<!doctype html>
<html lang="en">
<head>
  <meta charset="utf-8">
  <meta name="viewport" content="width=device-width, initial-scale=1">
  <title>The Dollhouse Plumber</title>
  <meta name="description" content="Stack rooms into a dollhouse that routes its own drains, and follow a lost ring down them.">
  %SCRIPTS%
  %STYLES%
</head>
<body></body>
</html>
