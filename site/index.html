<!doctype html>
<html lang="en">
<head>
  <meta charset="utf-8">
  <meta name="viewport" content="width=device-width, initial-scale=1">
  <title>A Parliament of Limbs</title>
  <meta name="description" content="A logic puzzle. Write the limb-swapping etiquette of an alien crowd, so that chance meetings settle a question that nobody can count.">
  %SCRIPTS%
  %STYLES%
</head>
<body></body>
</html>
