# Reviews

## 2027-01-09, at 170844b

Two small bugs, both in pointing with a second finger. I found nothing wrong with the bill, her work, the guide's foresight or the saved bills. Seeds and times are as in TICKET.md.

### Bugs

1. **A tap on a tooth is lost if the holding finger lifts first.**
   - Input: on a touch screen at 1024x768, choose the toffee cart, and hold the button with one finger until the outburst. While that flinch plays out, touch tooth 2 with a second finger. Lift the first finger, and then the second, all within the flinch.
   - Right answer: tooth 2 is marked, and the line is "Polishing with the brush". README.md says that a tap asks for a tooth, and that pointing works while a flinch is playing out.
   - What it did: no tooth was marked, and she went on to scale tooth 3. If the fingers lift in the other order, the same tap works.
2. **A swipe that starts on a tooth counts as pointing, while a finger or Space is still down.**
   - Input: on the same screen, choose the toffee cart, tap tooth 8, and hold the button until the outburst. With that finger still down, put a second on tooth 2, slide it 210 pixels down, well off the chart, and lift it during the flinch.
   - Right answer: tooth 8 is still marked. README.md says that only a click, a tap or a key points, and that a request stands until then.
   - What it did: tooth 2 replaced tooth 8. With the first finger lifted, the same swipe rightly does nothing. It also points if the swipe began during the hold, or if it scrolls the page while Space is down.

### For the owner to decide

- **Most requests wait, or are dropped halfway for a while.** This is README.md's open question, and it's the usual case. The ticket says that she turns to the tooth and sees it through. At the start of a visit, she passes over 10 of the 16 bad teeth if they're asked for: checkup 7, toffee 3 and 6, and all of the knight's but 6. She also leaves one that she has begun. At the toffee cart, ask for 8, let go at 1.60, and hold again 0.7 s later. At 2.60 it's drilled, and she leaves the hole to drill tooth 1. Each time the chart says which tool the request is waiting for. Should a request let her use her beak?
- **The countdown can promise up to 0.09 s that isn't there.** In the ticket's case 2, the words at 3.86 are "Last chance: 0.3 s left", but letting go 0.25 s later breaks a £6 jar. The guide's ticket asked for times to be rounded up, so the fault was in README.md, which called all of that time proved harmless. I've corrected it. Should the time left be rounded down?
- **Another tab can spoil an unaided visit, unseen.** Pause a hold with the guide off, press G twice in a second tab, and come back. The guide is off, but the visit no longer ends as unaided. README.md says that this counts. Should it, if the player never saw the guide?

### What I tried

All of it was on the built page, in Chromium. Most of it was on a clock that I stepped by hand, and both bugs were also seen on the real one.

- 41 whole visits of random holds, pointing, dialogs and switching the guide, about 16,000 steps. After each step I compared the page with a model in Python: the tooth in hand, the mark, the forecast, the gauge, the pause and the bill. After each visit I compared the best bills. They never differed.
- The ticket's cases 1 and 2 to the tick, and the longest bill, with all 15 objects.
- Pointing twice, with a repeating key, the number pad and Shift, behind each dialog, and with the focus on each control. Two mouse buttons, two fingers in several orders, and a press that slides off or outlasts the visit.
- Storage that's full, which the page reports, and saved bills that are cut short, which it keeps a copy of. Bills from before the guide, and two tabs that each finish a visit. Pictures at 1280x720 and 320x568.
- Four slips in a scratch copy, with which all 133 claims were still proved. README.md now names each gap. They were: the knight's bill saved as the toffee cart's, game.stet starting a hold on pointing and interrupting one on G, a fetch counted as harm in finding the last chance, and the words for her tools and the lamp swapped.

I didn't listen to the sound, or try a real phone or another browser.

## 2027-01-09, a second review, at d61498e

Three more bugs, all in the page and none in the rules. I looked where the review above didn't: presses as a dialog closes, the toolbar, the canvas, the sound, other window sizes and long play. The code hasn't changed since that review, so its bugs are still open. The tail's seed is 0.

### Bugs

1. **A double click on "Stay" lets out the paused flinch, and one on "Leave" is charged to the new visit.**
   - Input: at 1280x720, begin the checkup and hold Space for 4.00 s. Press R, let go of Space, and double-click "Stay". Or double-click "Leave".
   - Right answer: what a single click gives. After "Stay" the hold is still paused, and the bill is £0. After "Leave" the new visit's bill is £0. The player only answered a question, and README.md says that a hold which a dialog cuts off waits for the next press, and that a visit starts with a clean bill.
   - What it did: after "Stay" he flinched, and the bill was £41, which is over par. After "Leave" the new visit began with a flinch and a bill of £4. A double tap does both at 360x640, though not at 800x390. There, a double tap on "Next appointment" began the toffee cart at £4.
2. **Once the browser has reset its graphics, the picture smears and never recovers by itself.**
   - Input: open the page in Chromium with its canvas on the GPU, and restart the GPU process, as a driver's fault would. I used the DevTools command `Browser.crashGpuProcess`, with SwiftShader as the GPU. Wait a few seconds, and then hold for six.
   - Right answer: the picture is drawn as before, since the browser gives the canvas back. README.md says that the wedge is drawn over just the points that the lash hits.
   - What it did: the wall, the floor and the furniture were gone, and each frame stayed on top of the last. Dozens of tails and wedges piled up, with old prices, so the lamp and the clock lay under solid red while the words said "All clear". Starting again didn't clear it, though resizing the window did.
3. **A swipe that starts on the guide's button turns the guide on during a hold, and costs the unaided best.** This is like the two bugs above in pointing, but on another control.
   - Input: on a touch screen at 1024x768, turn the guide off, and hold the button with one finger. Put a second on the eye, slide it 210 pixels down, and lift it. Press G to turn the guide off again, and finish the visit.
   - Right answer: the swipe does nothing, as it does with no other finger down, and the visit ends unaided. Sliding off a button is how a touch is taken back.
   - What it did: the guide came on, and the bill wasn't saved as unaided. The opposite happens too: a real tap on the eye is lost if the holding finger lifts before the tapping one.

### For the owner to decide

- **Should the ribbon work in high contrast?** With forced colors, its stretches lose their colors, stripes and dots. Only the labels that fit and the last chance's frame are left, so a brief harmful stretch looks clear. The gauge's bar is always empty, though its figure is right.
- **Should more window sizes fit?** The three that were promised do. At 800x600 the ribbon and the button are both below the window's edge, and at 375x553 and 320x568 the button's middle is. The picture can still be held.
- **Should a second finger work on the rest of the toolbar?** During a hold, tapping the sound, the help or "Start again" does nothing, though tapping the eye works.
- **Should the notice about a failed save go elsewhere?** With storage full, turning the sound off at 360x640 brings up a notice that covers the button and takes its presses. It can be dismissed.

### What I tried

All but the last item was on the built page in Chromium. Each bug was seen on the real clock, and the £41 is from one that I stepped by hand.

- A double click on the buttons of each dialog, and a click outside it. Escape, the arrow keys on the tabs, the Tab order, Caps Lock, and Ctrl or Alt with a digit.
- 17 window sizes, and each of her remarks at six of them, none of which moved the button. Dark mode, and where the page scrolls to after a visit.
- Storage that's blocked altogether. Leaving in the middle of a hold and coming Back, after another page had saved a best: the hold was paused, and both bests were kept.
- The tones that reach Web Audio. All three beats came in the toffee cart's first hold, even the one at 0.06. On a touch screen, a first hold is silent if nothing was tapped before it, which is the browser's rule.
- A visit of 306 flinches, whose bill of £1,417 added up. The knight ran at 60 frames a second, and at about 30 with the processor slowed four times.
- In a scratch copy, never letting go from 4,320 starts of each appointment. The smallest bills were £109, £255 and £472, all far over par. The tests' careful player broke nothing on 143 seeds of each, and missed par once, with £92 at the knight.

I didn't listen to the sound, or try a real phone, a real GPU or another browser.
