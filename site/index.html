<!doctype html>
<html lang="en">
<head>
  <meta charset="utf-8">
  <meta name="viewport" content="width=device-width, initial-scale=1">
  <title>The Seabed That Smiles</title>
  <meta name="description" content="Bend sonar beams through warm and cold water, and see how a wrong assumption curls a flat seabed into a smile or a frown.">
  <link rel="icon" href="./icon.svg">
  %SCRIPTS%
  %STYLES%
</head>
<body></body>
</html>
