test without_initials {
  "Alpha (US), é [ M ]:"       => "Alpha, é:"
  "Latency(US)in ms"           => "Latency in ms"
  "Latency (US (EU))"          => "Latency"
  "(MS) (Us) (SEC) () (ÖS) S)" => "(MS) (Us) (SEC) () (ÖS) S)"
}
