# Reviews

## 2027-01-09, at 170844b

Two small bugs, both in pointing with a second finger. I found nothing wrong with the bill, her work, the guide's foresight or the saved bills. Seeds and times are as in TICKET.md.

### Bugs

1. **A tap on a tooth is lost if the holding finger lifts first.**
   - Input: on a touch screen at 1024x768, choose the toffee cart, and hold the button with one finger until the outburst. While that flinch plays out, touch tooth 2 with a second finger. Lift the first finger, and then the second, all within the flinch.
   - Right answer: tooth 2 is marked, and the line is "Polishing with the brush". README.md says that a tap asks for a tooth, and that pointing works while a flinch is playing out.
   - What it did: no tooth was marked, and she went on to scale tooth 3. If the fingers lift in the other order, the same tap works.
2. **A swipe that starts on a tooth counts as pointing, while a finger or Space is still down.**
   - Input: on the same screen, choose the toffee cart, tap tooth 8, and hold the button until the outburst. With that finger still down, put a second on tooth 2, slide it 210 pixels down, well off the chart, and lift it during the flinch.
   - Right answer: tooth 8 is still marked. README.md says that only a click, a tap or a key points, and that a request stands until then.
   - What it did: tooth 2 replaced tooth 8. With the first finger lifted, the same swipe rightly does nothing. It also points if the swipe began during the hold, or if it scrolls the page while Space is down.

### For the owner to decide

- **Most requests wait, or are dropped halfway for a while.** This is README.md's open question, and it's the usual case. The ticket says that she turns to the tooth and sees it through. At the start of a visit, she passes over 10 of the 16 bad teeth if they're asked for: checkup 7, toffee 3 and 6, and all of the knight's but 6. She also leaves one that she has begun. At the toffee cart, ask for 8, let go at 1.60, and hold again 0.7 s later. At 2.60 it's drilled, and she leaves the hole to drill tooth 1. Each time the chart says which tool the request is waiting for. Should a request let her use her beak?
- **The countdown can promise up to 0.09 s that isn't there.** In the ticket's case 2, the words at 3.86 are "Last chance: 0.3 s left", but letting go 0.25 s later breaks a £6 jar. The guide's ticket asked for times to be rounded up, so the fault was in README.md, which called all of that time proved harmless. I've corrected it. Should the time left be rounded down?
- **Another tab can spoil an unaided visit, unseen.** Pause a hold with the guide off, press G twice in a second tab, and come back. The guide is off, but the visit no longer ends as unaided. README.md says that this counts. Should it, if the player never saw the guide?

### What I tried

All of it was on the built page, in Chromium. Most of it was on a clock that I stepped by hand, and both bugs were also seen on the real one.

- 41 whole visits of random holds, pointing, dialogs and switching the guide, about 16,000 steps. After each step I compared the page with a model in Python: the tooth in hand, the mark, the forecast, the gauge, the pause and the bill. After each visit I compared the best bills. They never differed.
- The ticket's cases 1 and 2 to the tick, and the longest bill, with all 15 objects.
- Pointing twice, with a repeating key, the number pad and Shift, behind each dialog, and with the focus on each control. Two mouse buttons, two fingers in several orders, and a press that slides off or outlasts the visit.
- Storage that's full, which the page reports, and saved bills that are cut short, which it keeps a copy of. Bills from before the guide, and two tabs that each finish a visit. Pictures at 1280x720 and 320x568.
- Four slips in a scratch copy, with which all 133 claims were still proved. README.md now names each gap. They were: the knight's bill saved as the toffee cart's, game.stet starting a hold on pointing and interrupting one on G, a fetch counted as harm in finding the last chance, and the words for her tools and the lamp swapped.

I didn't listen to the sound, or try a real phone or another browser.
