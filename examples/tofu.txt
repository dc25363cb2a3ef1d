nodes tokyo osaka nagoya
latency 5ms to 5ms
recipe 1 | Miso soup | 50 | tofu leek
recipe 2 | Omelette | 40 | egg
recipe 3 | Mapo tofu | 70 | tofu pork
recipe 4 | Egg rice | 30 | egg rice
piece 1-4 on osaka
piece 1-2 on nagoya
at 0s search via tokyo top 3 for tofu
at 1s crash osaka
at 2s search via tokyo top 3 for tofu
