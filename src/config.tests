fn as_text(error: ConfigError) -> Text { "{error}" }

const endpoint = Endpoint { port: 3, circuit: 7 }

test as_text {
  :threshold_above_pool_size        => "threshold is greater than pool_size"
  :excess_threshold_above_threshold => "excess_threshold is greater than threshold"
  :routed_twice(endpoint)           => "circuit 7 on port 3 has two routes"
  :reserves_too_large               => "the reserves and threshold add up to more than pool_size"
  :mixed_urgency(endpoint)          => "urgent and ordinary routes merge into circuit 7 on port 3"
}
