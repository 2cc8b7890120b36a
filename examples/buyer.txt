# What an export buyer accepts.
outlet 1: weight at least 170 g, color at least 75, blemish at most 2.0%
outlet 2: weight at least 120 g, color at least 60, blemish at most 5.0%
