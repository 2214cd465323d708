# A small campus, for tracing by hand. Each line is a two-way link and its length.

# The backbone
north   core    4
south   core    4
east    core    5
north   east    6

# North campus
north    library  1
north    law      2
library  arts     1
law      arts     2
arts     music    1
music    theater  2

# South campus
south    physics  1
south    biology  2
physics  math     1
math     chem     2
biology  chem     1
chem     clinic   2

# East campus
east     dorm     1
east     gym      2
dorm     cafe     1
gym      pool     1
cafe     pool     3

# Side paths that avoid the backbone
theater  cafe     3
clinic   gym      4
