<!doctype html>
<html lang="en">
<head>
  <meta charset="utf-8">
  <meta name="viewport" content="width=device-width, initial-scale=1">
  <title>A Bridge of Forty Magpies</title>
  <meta name="description" content="Run across the sky on a bridge with too few birds.">
  <meta name="theme-color" content="#090d2c">
  <link rel="icon" href="/icon.svg">
  %SCRIPTS%
  %STYLES%
</head>
<body></body>
</html>
