rgb cleanup in 64 MiB: 43a8963b41c19028
rgb cleanup in 4 MiB: 43a8963b41c19028
rgb retouch in 64 MiB: 7c0caad957757c68
rgb retouch in 4 MiB: 7c0caad957757c68
rgb overview in 64 MiB: 0d95d32b58e9245f
rgb overview in 4 MiB: 0d95d32b58e9245f
rgba cleanup in 64 MiB: bdff3c58f2698c26
rgba cleanup in 4 MiB: bdff3c58f2698c26
rgba retouch in 64 MiB: 9237b4f2a20d6673
rgba retouch in 4 MiB: 9237b4f2a20d6673
rgba overview in 64 MiB: d9ec6cfc80911765
rgba overview in 4 MiB: d9ec6cfc80911765
gray cleanup in 64 MiB: 928e02b907f7ab7d
gray cleanup in 4 MiB: 928e02b907f7ab7d
gray retouch in 64 MiB: d9726b239f0d4b13
gray retouch in 4 MiB: d9726b239f0d4b13
gray overview in 64 MiB: 3b61ffe18be03782
gray overview in 4 MiB: 3b61ffe18be03782
