<!doctype html>
<html lang="en">
<head>
  <meta charset="utf-8">
  <meta name="viewport" content="width=device-width, initial-scale=1">
  <title>Jobs for Several Hands</title>
  <link rel="icon" href="/sofa.svg">
  %SCRIPTS%
  %STYLES%
</head>
<body></body>
</html>
