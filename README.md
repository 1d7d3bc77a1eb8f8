# The Perils of Six Bells

Six bells ring down the scale, trade places, and have to find their way back without ringing any
order twice. The piece is composed as you listen, and the search is staged as a silent melodrama.
Every sound is synthesized and every picture is drawn by the page.

It's written in Stet, whose pages are experimental. It has only been tried in Chromium.

    stet run --watch    # serves it at http://127.0.0.1:8080
    stet release        # writes the site to site/dist

## Watching it

Choose a length, turn your sound on, and press **Roll the film**.

- Each frame is one order, read from top to bottom. The bright one is being rung.
- To its right, the conductor tries the next four frames on handbells. If a take runs into an old
  order, that frame rises as a villain, and the take burns.
- The twelve doors are the changes that could come next, and a door is lit while its order is
  unused. As they go dark the piano tightens, and when one is left, a card gasps.
- Click a ringer, or press 1 to 6, to bring that bell forward and trace its zigzag. P pauses.
- The address names the film, as in `?print=1&length=short`, so it can be seen again.

## How it composes

In each scene the conductor shoots takes until one can be kept, and all of them are shown. He has
time for three hasty takes, in which he only remembers the newest frames and that scene's villains.
If they all burn, he checks every old frame as he makes the fourth. A whole way home is always held
in reserve, and is only replaced by another that keeps the rules.

There are 720 orders, so a short piece would never run low by chance. The conductor therefore picks
his last three changes at the start, and spends the piece using up the orders around them. The
trouble is sought, but it's real: "Only one way out!" means that eleven of the twelve possible
changes lead to orders that have been rung. Nearly every film has that moment, but it isn't promised.

## The rules, and how they're checked

**Proved,** for every piece:

- Every order has each bell once, and no bell moves more than one place between orders.
- The piece opens with the plain scale. Only that order ever returns, and its return ends the piece.
- Each scene adds at least one order and alters none before it, and the piece is home within 720
  changes. That holds whatever the search proposes.
- Each dead end that the conductor reports goes on from the piece by legal changes, and ends by
  repeating the frame that it names.
- The twelve doors are exactly the legal changes, and one counts as open just when its order is
  unused or is home.

These proofs are about calls that return. That the search never panics or hangs is only tested.

**Only tested:**

- The ringing never stalls. Each frame is ready before it's due, and no more than a beat is missed
  between bells, even in a hidden tab.
- The notes that are cued, the frames, the zigzags and the figures all match the piece.
- Every take is shown, each villain has already been heard, and the kept take is what's rung.
- The card gasps just when the ways out fall to one, and the tremolo is tightest then.
- The instruments' tuning, the films' lengths, the controls, and the layout on three screens.

No test listens to the browser's real output.

## The code

| In site/src | |
|-|-|
| ringing/ | The rules and the search, with all the claims. Start with touch.stet |
| show/ | When each bell, take and title card comes |
| sound/ | The instruments, the score, and the speaker that plays it |
| picture/ | The drawings |
| projector.stet | The page's state and its clock |

The controls use Stet's look, icons and shortcuts. The shortcuts' palette and help sheet are left
out, since the program notes give all the keys in a sentence.
