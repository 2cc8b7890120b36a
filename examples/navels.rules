# A line that grades navel oranges.
weight edges: 90 g, 120 g, 160 g, 220 g, 300 g
color edges: 40, 60, 75
blemish edges: 2.0%, 5.0%, 10.0%

outlet 9: blemish over 10.0%   # juice
outlet 8: color under 40       # degreening
outlet 1: weight at least 160 g and under 300 g, color at least 75, blemish at most 2.0%
outlet 2: weight at least 120 g and under 220 g, color at least 60, blemish at most 5.0%
outlet 3: weight at least 90 g
