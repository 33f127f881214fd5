<!doctype html>
<html lang="en">
<head>
  <meta charset="utf-8">
  <meta name="viewport" content="width=device-width, initial-scale=1">
  <meta name="description" content="Drop lemon juice and soda water through pegs, and tint seven cups of red cabbage juice to match a pattern.">
  <link rel="icon" href="cabbage.svg">
  <title>Pink, Purple, Green</title>
  %SCRIPTS%
  %STYLES%
</head>
<body></body>
</html>
