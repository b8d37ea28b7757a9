<!doctype html>
<html lang="en">
<head>
  <meta charset="utf-8">
  <meta name="viewport" content="width=device-width, initial-scale=1">
  <title>Second Look</title>
  <meta name="description" content="Run an infant habituation study trial by trial, or practice on a made-up baby.">
  %SCRIPTS%
  %STYLES%
</head>
<body></body>
</html>
