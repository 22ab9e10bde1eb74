<ann> 0-50ms 50
<ann> 50-100ms 10
<bob> each # = 10
<bob> 0-100ms #
<bob> 100-400ms ##########
<ann> and from the evening
<ann> 0-25ms 35
<ann> 25-500ms 5
