<!doctype html>
<html lang="en">
<head>
  <meta charset="utf-8">
  <meta name="viewport" content="width=device-width, initial-scale=1">
  <title>The Dipper’s River Survey</title>
  <meta name="description" content="A puzzle of depths and speeds. Make every cross section of a stream carry the same water, and watch a dipper walk the riverbed.">
  <link rel="icon" href="/icon.svg">
  %SCRIPTS%
  %STYLES%
</head>
<body></body>
</html>
