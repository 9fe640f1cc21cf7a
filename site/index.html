<!doctype html>
<html lang="en">
<head>
  <meta charset="utf-8">
  <meta name="viewport" content="width=device-width, initial-scale=1">
  <title>Who Can See the Basilisk</title>
  <meta name="description" content="A basilisk is about to take off its sunglasses in a shop full of mirrors. You have seconds to hand out the blindfolds.">
  <link rel="icon" href="/icon.svg">
  %SCRIPTS%
  %STYLES%
</head>
<body></body>
</html>
