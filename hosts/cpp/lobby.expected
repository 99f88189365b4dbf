0s: queue Minjun+Seoyeon on build 4102
1s: queue Jiho on build 4097
2s: queue Haeun on build 4102
3s: queue Doyun on build 4102
4s: queue Yuna on build 4102
5s: queue Siwoo on build 4102
9s: queue Jiwoo on build 4102
20s: invite Minjun+Seoyeon to match 1
20s: invite Haeun to match 1
20s: invite Doyun to match 1
20s: invite Yuna to match 1
20s: invite Siwoo to match 1
22s: dismiss Siwoo, who declined
22s: invite Jiwoo to match 1
37s: dismiss Jiwoo, who didn't answer
37s: requeue Minjun+Seoyeon, waiting since 0s
37s: requeue Haeun, waiting since 2s
37s: requeue Doyun, waiting since 3s
37s: requeue Yuna, waiting since 4s
45s: queue Eunwoo on build 4102
45s: invite Minjun+Seoyeon to match 2
45s: invite Haeun to match 2
45s: invite Doyun to match 2
45s: invite Yuna to match 2
45s: invite Eunwoo to match 2
47s: launch match 2 on build 4102
  team 0 tank: Minjun (1500)
  team 0 healer: Seoyeon (1460)
  team 0 damage: Haeun (1650)
  team 1 tank: Doyun (1550)
  team 1 healer: Eunwoo (1580)
  team 1 damage: Yuna (1490)
