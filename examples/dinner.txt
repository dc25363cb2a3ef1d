# Twelve recipes on four nodes. Tokyo holds nothing, and coordinates.
nodes tokyo osaka nagoya sapporo

recipe 1 | 肉じゃが | 940 | 牛肉 じゃがいも 玉ねぎ にんじん
recipe 2 | 親子丼 | 870 | 鶏肉 卵 玉ねぎ
recipe 3 | 麻婆豆腐 | 760 | 豆腐 豚肉 ねぎ
recipe 4 | お好み焼き | 690 | キャベツ 豚肉 卵
recipe 5 | 味噌汁 | 520 | 豆腐 味噌 わかめ ねぎ
recipe 6 | 唐揚げ | 980 | 鶏肉 しょうが にんにく
recipe 7 | 冷奴 | 210 | 豆腐 ねぎ しょうが
recipe 8 | だし巻き卵 | 640 | 卵 だし
recipe 9 | 豚汁 | 810 | 豚肉 味噌 大根 にんじん ねぎ
recipe 10 | すき焼き | 760 | 牛肉 豆腐 ねぎ 卵
recipe 11 | 餃子 | 900 | 豚肉 キャベツ にんにく
recipe 12 | 揚げ出し豆腐 | 430 | 豆腐 大根 だし

# Osaka has an old, large piece. The others have newer, small ones.
piece 1-8 on osaka
piece 1-4 on nagoya
piece 5-8 on sapporo
piece 9-12 on nagoya

# All is well.
at 0s search via tokyo top 3 for 豆腐 ねぎ

# Osaka is slow, so two small pieces stand in for its large one.
at 1s slow osaka by 400ms
at 1s search via tokyo top 3 for 豆腐 ねぎ

# Recipes 9-12 leave Nagoya just as Tokyo asks for them.
at 2990ms slow osaka by 0s
at 2990ms move 9-12 from nagoya to sapporo
at 3s search via tokyo top 3 for 豆腐 ねぎ

# Sapporo now has the only copy of 9-12, and goes down.
at 4s crash sapporo
at 4s search via tokyo top 3 for 豆腐 ねぎ
