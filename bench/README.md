# Timings

Run each command from the package's folder.

## Adding, sending and merging
These times are for four cores of an AMD EPYC. `stet build bench/fits.stet -o tmp/fits && tmp/fits`
runs three whole fits, with rejections and resends:

| Workers | Coordinates | Byte limit | Rounds | Time in the package |
|-:|-:|-:|-:|-:|
| 4 | 10 million | 160,000 | 30 | 0.5 s |
| 8 | 1 million | 120,000 | 50 | 0.4 s |
| 16 | 100,000 | 1,400 | 1,000 | 0.8 s |

Over half of that is `add`, which waits for memory. On one core, or when other programs keep the cores
busy, the three take about twice as long. They peak at 472 MB, of which 458 MB is the vectors.

These are median times for one call, on bell-shaped noise. To time other sizes and shapes, run
`stet build bench/main.stet -o tmp/bench && tmp/bench 10000000 160000`.

| Coordinates | Byte limit | Entries sent | Bits each | `add` | `send` | `merge` |
|-:|-:|-:|-:|-:|-:|-:|
| 10 million | 1,400 | 426 | 26.3 | 3 ms | 0.1 ms | 0.1 ms |
| 10 million | 160,000 | 115,817 | 11.1 | 3 ms | 0.6 ms | 0.5 ms |
| 10 million | 4,000,000 | 4,395,204 | 7.3 | 4 ms | 16 ms | 7 ms |

The time is linear for any input, but some cost far more than noise. With a limit of megabytes on ten
million coordinates, a `send` takes up to 0.3 s if the largest entries are tied, and about 1 s if
they're within a thousandth of each other. The sample's positions are fixed, and a vector that's built
to mislead it can take several seconds, whatever the limit.

## Averaging
`take_average` only divides the sums that reach the number of workers, and does that by multiplying.
These times are for four cores of an Intel Xeon, beside `take_total` and a loop that divides in place. Run
`stet build bench/average.stet -o tmp/average && tmp/average 4 10000000 160000`.

| Workers | Coordinates | Byte limit | `take_average` | On one core | Your own loop |
|-:|-:|-:|-:|-:|-:|
| 4 | 10 million | 160,000 | 6 ms | 18 ms | 24 ms |
| 4 | 10 million | 4,000,000 | 10 ms | 31 ms | 56 ms |
| 8 | 1 million | 120,000 | 0.8 ms | 1.9 ms | 5 ms |
| 16 | 100,000 | 1,400 | 0.1 ms | 0.1 ms | 0.3 ms |

Where it has only one thread, your loop can still win in two cases. One that divides by a constant can be
about twice as fast. And on ten million sums that are all positive, it takes 22 ms against 31, though
the next round's merges give most of that back, since `take_total` leaves them to pay for its new memory.
What an average leaves over also takes room in a save, where a cleared total takes almost none.
