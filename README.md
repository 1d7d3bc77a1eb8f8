# The Perils of Six Bells

Six bells ring down the scale, trade places, and have to find their way back without ringing any
order twice. The piece is composed as you listen, and the search is staged as a silent melodrama.
Every sound is synthesized and every picture is drawn by the page.

It's written in Stet, whose pages are experimental. It has only been tried in Chromium.

    stet run --watch    # serves it at http://127.0.0.1:8080
    stet release        # writes the site to site/dist

## Watching it

Choose a length, turn your sound on, and press **Roll the film**.

- Each frame is one order, read from top to bottom. The bright one is being rung.
- To its right, the conductor tries the next four frames on handbells. If a take runs into an old
  order, that frame rises as a villain, and the take burns.
- The twelve doors are the changes that could come next, and a door is lit while its order is
  unused. As they go dark the piano tightens, and when one is left, a card gasps.
- Click a ringer, or press 1 to 6, to bring that bell forward and trace its zigzag. P pauses.
- At The End, **Play** and P do what **Watch again** does.
- If you have to leave, press **That's all!** to hear the rescue as soon as it can come.
- With forced colors, the film and the doors keep their own, and the controls follow the theme.
- The address names the film, as in `?print=1&length=short`, so it can be seen again.

## Requests

While a film is rolling or paused, type any order under the screen, or press Queens (135246), Kings
(531246), Tittums (142536) or Back Rounds (654321). After a call of "That's all!" the conductor
refuses every order, and gives the call as his reason. Otherwise he gives the first answer that fits:

1. Refused, with a hint, if it isn't the six bells once each (ignoring spaces), or is the plain scale.
2. Refused if another request is open. One is open from being accepted until its frame is in the gate.
   Asking again for the open one changes nothing, even in a replay, and he repeats that it's accepted.
3. Refused if it has been rung or is being rung. He names the frame.
4. Accepted if it's among the frames already composed. The piece stays as it was.
5. Refused as too late if home is already composed.
6. Refused as walled off if no way leads from the last composed frame, through it, and on to home.
7. Accepted, even if it spoils his plot. If he's keeping it for the ending, he says so.

A refusal changes nothing else, and an accepted request is always rung before home. What has been
composed stays. From there, the film's length comes before going straight. He takes a shortest way to
the order whenever one leaves room for about the planned length, which means nine tenths of it or more.
Otherwise he goes round, even if that keeps the order for the ending. He refuses nothing to protect the
length, and still seeks his gasp.

An open request is posted on the screen. When it's rung it gets a title card, unless the gasp needs
that frame, and a mark on the strip and the overview. From that frame on, an answer that he'll find a
way to it, that he's keeping it, or that it comes first, says instead that it was rung, and in which
frame. The End lists the requests.

The address records each accepted request, so opening it, or **Watch again**, gives the same frames,
takes and requests on any device. If a new request of your own is accepted during a replay, the recorded
ones that are still to be made are dropped. One that's garbled, or that he'd refuse, is ignored. A new
film starts with none, and so does the same print at another length.

In `&requests=654321.10.16`, Back Rounds was asked for at frame 10, when the film was composed up to
frame 16. A device composes further ahead the more its sound lags. So on a friend's, a poster may go
up sooner or later by the difference, and a request counts as made from then.

## That's all!

While a film is rolling or paused, **That's all!** calls the bells home. The frames and takes that
have been composed stay, and the bells keep their pace. From there the conductor gets home in as few
changes as he can, and gives up his plot, the planned length and his hunt for a gasp. His takes are
shown and heard as ever, and the film ends with the full rescue.

- He answers at once, and the page scrolls if it must to show both that and the film. In a low window,
  his answer takes the heading's place, until the viewer asks for an order or another film is threaded.
- A sign says "Homeward!" until home is in the gate. The End adds "Called home at frame 10", naming the
  frame being rung at the call.
- If home is already composed, he names its frame and nothing else changes. That isn't a call, so
  requests are answered as before.
- A second press changes nothing in the film, or in his last answer.
- A request that he has accepted is still rung. He takes the shortest way home that goes through it,
  even if that isn't the shortest way to it.

The address records the call as it does a request, as in `&call=10.16`, so opening it, or **Watch
again**, gives the same film. His answer to a replayed call replaces any older one. In a replay, your
own call or new request drops whatever was recorded and is still to come, including a call, unless he
refuses it. A new film starts uncalled, and so does the same print at another length.

## Limits

- **A request can still end a film early,** if he finds no way that leaves room, and he accepts it all
  the same. Of 41,000 films with one random request, none fell over a tenth short, and nor did any of
  18,000 with several requests near home. Of about 7,900 that were asked again and again for orders that
  were nearly walled off, three did. Each ended with its last request, straight after it was made.
- **An address from an older version of the page** still opens, but its film may differ after the first
  request. He may then refuse a later one, which is ignored.
- **The conductor is forgetful on purpose.** Each dead end is a take that he made and had to throw
  away, but the same search sees every old frame in order to keep a way home.
- **The gasp and the length are sought, and not promised.** All of 170,000 prints gasped. About one
  12-minute print in 8,000 is over a tenth short, and the worst found lasts nine minutes (No. 12623).
  The longest 2-minute one lasts 2:31 (No. 42869).
- **The film doesn't wait for its sound.** If the sound card is interrupted, or the device sleeps, the
  bells that it missed are left out.
- **Each request adds up to 15 characters to the address.** A host that allows 8 KB has room for
  about 500.

## How it composes

In each scene the conductor shoots takes until one can be kept, and all of them are shown. He has
time for three hasty takes, in which he only remembers the newest frames and that scene's villains.
If they all burn, he checks every old frame as he makes the fourth. A whole way home is always held
in reserve, and is only replaced by another that keeps the rules.

There are 720 orders, so a short piece would never run low by chance. The conductor therefore picks
his last three changes at the start, and spends the piece using up the orders around them. The
trouble is sought, but it's real: "Only one way out!" means that eleven of the twelve possible
changes lead to orders that have been rung. If that hasn't happened by the end, he looks for another
tight corner before he goes home.

A request's way is put in the reserve as soon as it's accepted, and from then on no future that
leaves it out can replace that. To choose the way, he counts the orders that would still lie on some way
home. If that leaves too little room, he finds which orders of the way are to blame, and goes round
them. If no way will do, he searches in the same manner from home, and makes the request part of his
last changes. If a way spoils his last three changes, he picks three others. For the rest of the piece,
he shuns any door that would lose him his room.

After a call he always picks a door that's nearest to home, and an old frame that looks like a short
cut still burns a take. If he owes a request, he first finds the two ways to it, from the last frame
and from home, that don't cross and are shortest together.

## The rules, and how they're checked

**Proved of every piece:**

- Every order has each bell once, and no bell moves more than one place between orders.
- The piece opens with the plain scale. Only that order ever returns, and its return ends the piece.
- Each scene adds at least one order and alters none before it, and the piece is home within 720
  changes. That holds whatever the search proposes. Composing a scene never hangs or panics.
- Each dead end goes on from the piece by legal changes, and stops at its first repeat. Its villain
  is the frame that really had that order, and all that frame's bells are due before the take begins.
- The twelve doors are exactly the legal changes, and one counts as a way out just when its order is
  unused or is home.
- The card only says "Only one way out!" when just one order could come next, and says it on each
  frame where that has become so. The tension is at its height just while there's one way out.

**Proved of every request:**

- What's typed is read as an order just when it's the six bells once each, ignoring spaces.
- Until he's called home, the conductor gives the first of answers 2 to 7 that fits, and refuses the
  plain scale. His reason is true when he gives it, and so is any frame that he names in it. "Walled
  off" means that no piece which keeps the rules could go on through that order.
- Until he's called home, asking again for an open request is accepted, and changes nothing in the film.
- A refusal changes nothing in the film. No answer changes a frame or a take that's been composed,
  and a request that's already composed leaves the rest of the piece as it was too.
- An accepted request is rung before home, and all that's proved of a piece still holds.
- Whatever requests or call are replayed, composing provides every frame that's due. It never hangs,
  and can only panic if one of the two checks below fails.
- "By request:" only shows on a frame that was asked for, and always does unless the gasp has it.

**Proved of every call of "That's all!":**

- It changes no frame or take that's been composed, and takes back no request. All that's proved of a
  piece, a request and the timetable still holds, so an accepted request is rung before home.
- It counts just when it's the first, and home isn't composed yet. Otherwise the film is left as it
  was, and any frame that he names as home is home.
- After it he refuses every order, and gives the call as his reason. He never gives that reason before.
- A replay can't undo it, or have a request accepted after it.

That a call gets the bells home any sooner is only tested.

**Proved of every film's timetable:**

- Composing up to a moment provides every frame that's due by then, and each is on the strip in time.
- Each tower bell is due between 0.28 and 0.6 seconds after the one before. The score, which lists the
  notes to play, has each of them at its own time and pitch, and has no other tower bell.
- The takes, burned or kept, come one at a time and in order. Each is over before the frames that it
  tried for are due.
- A kept take is just what's rung. If a scene has to use the reserve instead, that's marked, so that
  the caption can say so.

**Checked each time, and not proved.** If either check failed, the page would panic and stop:

- He finds a way through any request that he hasn't called walled off.
- If he still owes a request at "That's all!", he finds a way home through it again.

**Where the proofs stop.** They cover the film as it's composed, its score and the choice of card.

- They don't cover the projector's clock, reading and writing the address, the words of an answer, the
  drawings or the speaker. Nor do they say that composing is quick enough to keep up with the bells.
- Only composing and replaying are proved not to hang or panic, apart from those two checks.
- They promise no length and no drama. They'd allow a piece of two changes with no villain or gasp, a
  request that cut a film short or was kept waiting for no reason, or no tension until the last way out.
- They'd allow a score that had a bell twice.
- Those about the score and the cards cover a film's first hour. No film lasts as long as 23 minutes.

**Only tested:**

- The search always finds a take to keep, so none is given up and the reserve is never needed. That's
  tried on generated prints of all three lengths, as is choosing a plot without a panic.
- A piece comes down to one way out, and a short one meets villains and grows tense on the way.
- He takes a shortest way to a request whenever one leaves room, and a film keeps about its planned
  length however often it's heckled. He measures room as a search of every path does, on small maps.
  The first check above has never failed, in tests or in the 67,000 films under Limits.
- A request that he says he's keeping for the ending is rung there, and a call brings it forward.
- After a call, no way home is shorter than his, with or without a request to ring. That's compared
  with a search of every path, at many points in forty short prints.
- The address shows the same frames, takes, requests and call at any lag, and six prints without
  requests or a call are the films that they always were. A script makes over a hundred requests of
  one 12-minute film, with and without a call, and then opens its address.
- His answer says that a request was rung, and in which frame, once it has been. Under random presses,
  in a new film or a replay, it never disagrees with the poster or the sign.
- At The End, no button or key but New film and Roll another changes the address.
- The projector cues each note once and in time, through pauses, and to the end of a 12-minute film.
- The frames, takes, villains, cards, posters, signs, stars, zigzags and figures that are drawn
  match the film. A script watches whole films on both layouts, to see that no villain, card, poster
  or sign is covered up, and that the sign keeps clear of the strip and the overview.
- The handbells, the fire and the tremolo follow the takes and the tension.
- The sound itself. The scripts in site/test record the built page through Chromium's Web Audio, and
  pick the bells out of the samples. They hear a whole short film, a pause, a new film, the volume, a
  followed bell, a hidden tab, a device that sleeps, a sound card that's late or interrupted, and
  headphones that lag by up to two seconds. The sound is rendered offline on a clock of their own, so
  no test hears a real sound card.
- The instruments' tuning, the films' lengths, the controls, and the layout on three screens. A film
  that's rolled is in sight, in fifty sizes of window, and so are his answer, the sign and the rescue
  after a call.
- With forced colors, light and dark, a script measures the contrast of the doors and the words in
  pictures of the page. That's Chromium's imitation of a contrast theme, and not Windows itself.

To check it all, run these. The scripts need `chromium` on the PATH.

    stet prove --thorough
    stet test --thorough --scripts

## The code

| In site/src | |
|-|-|
| ringing/ | The rules and the search. Start with touch.stet |
| show/ | When each bell, take and title card comes, and requests, the call and their replay. Its claims start in film.stet |
| sound/ | The instruments, the score, and the speaker that plays it |
| picture/ | The drawings |
| projector.stet | The page's state and its clock |

The controls use Stet's look, icons and shortcuts. The shortcuts' palette and help sheet are left
out, since the program notes give all the keys in a sentence. Requests don't use the combobox, since
the four named orders have buttons, or toasts, since his answer has to stay up, and in a low window a
toast would cover the sign or the controls.
