STONES IN THE EGG RING

An oviraptor broods twelve eggs in a ring. In each of the night's seven hours:

  1. The thief shuffles twice under her feathers, and she feels each move.
       rotate 3 6    carries 3 to 6, and 4 5 6 slide back (up to four places)
       trade 12 1    exchanges two neighbors
  2. The thief may swap something it shuffled that hour for a stone, but not two
     hours running, nor in the last. She hears the clack, but can't tell where.
       swap 5        or pass
  3. She lifts herself off three places, and both of them see what's there.
       look 5        uncovers 4 5 6

At dawn she points at three places. If she misses any stone, the thief wins.
       point 2 5 9

The numbers alone will do for any move. You can also type help or quit.
Type mind to see what the computer remembers just now.

You are the mother. The thief holds at most 7 memories.
Each shuffle, swap or look takes one. Old ones fade first, but stones linger.

                 12
        11       (L)       1
          (K)           (A)
   10 (J)                   (B) 2
   9 (I)                     (C) 3
    8 (H)                   (D) 4
          (G)           (E)
         7       (F)       5
                  6

Dusk falls, and she settles over her eggs.

== Hour 1 of 7 == The sand is still warm.
The thief rotates an arc: 9 goes to 6, and 8 7 6 slide to 9 8 7.
The thief rotates an arc: 11 goes to 2, and 12 1 2 slide to 11 12 1.
Where do you lift yourself? (look N)

                 12
        11       (A)       1
          ~~~           (B)
   10 ~~~                   (K) 2
   9 ~~~                     ~~~ 3
    8 ~~~                   ~~~ 4
          ~~~           ~~~
         7       ~~~       5
                  6

You lift yourself, and see egg A at 12, egg B at 1, egg K at 2.

== Hour 2 of 7 == The moon clears the dunes.
The thief rotates an arc: 5 goes to 2, and 4 3 2 slide to 5 4 3.
The thief trades 8 and 9.
Clack! A stone has been slipped into one of the places just shuffled.
Where do you lift yourself? (look N)

                 12
        11       ~~~       1
          ~~~           (B)
   10 ~~~                   (E) 2
   9 ~~~                     [#] 3
    8 ~~~                   ~~~ 4
          ~~~           ~~~
         7       ~~~       5
                  6

You lift yourself, and see egg B at 1, egg E at 2, a stone at 3.

== Hour 3 of 7 == A cold wind ruffles her feathers.
The thief rotates an arc: 11 goes to 8, and 10 9 8 slide to 11 10 9.
The thief rotates an arc: 1 goes to 4, and 2 3 4 slide to 1 2 3.
Where do you lift yourself? (look N)

                 12
        11       ~~~       1
          ~~~           (E)
   10 ~~~                   [#] 2
   9 ~~~                     (C) 3
    8 ~~~                   ~~~ 4
          ~~~           ~~~
         7       ~~~       5
                  6

You lift yourself, and see egg E at 1, a stone at 2, egg C at 3.

== Hour 4 of 7 == Midnight. Something howls, far off.
The thief rotates an arc: 2 goes to 11, and 1 12 11 slide to 2 1 12.
The thief trades 7 and 6.
Clack! A stone has been slipped into one of the places just shuffled.
Where do you lift yourself? (look N)

                 12
        11       ~~~       1
          ~~~           ~~~
   10 ~~~                   ~~~ 2
   9 ~~~                     ~~~ 3
    8 ~~~                   ~~~ 4
          (I)           (D)
         7       (F)       5
                  6

You lift yourself, and see egg D at 5, egg F at 6, egg I at 7.

== Hour 5 of 7 == Clouds drift over the moon.
The thief rotates an arc: 9 goes to 7, and 8 7 slide to 9 8.
The thief rotates an arc: 3 goes to 6, and 4 5 6 slide to 3 4 5.
Where do you lift yourself? (look N)
That isn't a move. Type help for the rules, or quit to leave.
Where do you lift yourself? (look N)

                 12
        11       ~~~       1
          ~~~           ~~~
   10 ~~~                   [#] 2
   9 ~~~                     (B) 3
    8 ~~~                   (D) 4
          ~~~           ~~~
         7       ~~~       5
                  6

You lift yourself, and see a stone at 2, egg B at 3, egg D at 4.

== Hour 6 of 7 == The darkest hour, and the last for a swap.
The thief rotates an arc: 2 goes to 5, and 3 4 5 slide to 2 3 4.
The thief rotates an arc: 7 goes to 10, and 8 9 10 slide to 7 8 9.
Clack! A stone has been slipped into one of the places just shuffled.
Where do you lift yourself? (look N)

                 12
        11       (J)       1
          [#]           (A)
   10 ~~~                   ~~~ 2
   9 ~~~                     ~~~ 3
    8 ~~~                   ~~~ 4
          ~~~           ~~~
         7       ~~~       5
                  6

You lift yourself, and see a stone at 11, egg J at 12, egg A at 1.

== Hour 7 of 7 == The east is gray. It's too light to steal.
The thief rotates an arc: 7 goes to 4, and 6 5 4 slide to 7 6 5.
The thief rotates an arc: 11 goes to 8, and 10 9 8 slide to 11 10 9.
Where do you lift yourself? (look N)

                 12
        11       (J)       1
          (H)           ~~~
   10 (G)                   ~~~ 2
   9 ~~~                     ~~~ 3
    8 ~~~                   ~~~ 4
          ~~~           ~~~
         7       ~~~       5
                  6

You lift yourself, and see egg G at 10, egg H at 11, egg J at 12.
The sun is rising. Where are the stones? (point A B C)

== Dawn ==
You point at 1: egg A.
You point at 2: egg B.
You point at 3: a stone.

            THE REAL NEST                   AS THE THIEF REMEMBERED IT
                 12                                    12
        11       (J)       1                  11       (J)       1
          (H)           (A)                     (H)           (A)
   10 (G)                   (B) 2        10 (G)                   [#] 2
   9 (L)                     [#] 3       9 ~~~                     [#] 3
    8 [#]                   (I) 4         8 [#]                   ~~~ 4
          (C)           (F)                     ~~~           ~~~
         7       [#]       5                   7       ~~~       5
                  6                                     6

          (A) egg    [#] stone    (?) suspected    ~~~ no memory

Places remembered: 6 right, 1 wrong, 5 unsure.
  Place 2 holds egg B, but was remembered as a stone.
  Place 3 holds a stone, just as remembered.
  Place 6 holds a stone, which wasn't known to be there.
  Place 8 holds a stone, just as remembered.

The thief held 7 memories of 24 at dawn:
  forgot  hour 1: the rotation from 9 to 6
  forgot  hour 1: the rotation from 11 to 2
  forgot  hour 1: the sight of egg A at 12, egg B at 1, egg K at 2
  forgot  hour 2: the rotation from 5 to 2
  forgot  hour 2: the trade of 8 and 9
  forgot  hour 2: the swap of egg K at 3 for a stone
  forgot  hour 2: the sight of egg B at 1, egg E at 2, a stone at 3
  forgot  hour 3: the rotation from 11 to 8
  forgot  hour 3: the rotation from 1 to 4
  forgot  hour 3: the sight of egg E at 1, a stone at 2, egg C at 3
  forgot  hour 4: the rotation from 2 to 11
  forgot  hour 4: the trade of 7 and 6
  forgot  hour 4: the swap of egg E at 2 for a stone
  forgot  hour 4: the sight of egg D at 5, egg F at 6, egg I at 7
  forgot  hour 5: the rotation from 9 to 7
  forgot  hour 5: the rotation from 3 to 6
  HELD    hour 5: the sight of a stone at 2, egg B at 3, egg D at 4
  forgot  hour 6: the rotation from 2 to 5
  HELD    hour 6: the rotation from 7 to 10
  HELD    hour 6: the swap of egg D at 3 for a stone
  HELD    hour 6: the sight of a stone at 11, egg J at 12, egg A at 1
  HELD    hour 7: the rotation from 7 to 4
  HELD    hour 7: the rotation from 11 to 8
  HELD    hour 7: the sight of egg G at 10, egg H at 11, egg J at 12

Eggs stolen: K E D. Stones missed: at 6 8.
The thief wins. Better luck tomorrow night. (seed 2)
