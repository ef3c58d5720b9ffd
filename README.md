# The Manticore Holds Still

A one-button game on a canvas. A manticore is at the dentist's, and is trying very hard to be good. Get his teeth mended, and go home with the smallest bill that you can.

- **Hold** the button, the picture or Space. He keeps still, Dr. Plover works, and his discomfort builds.
- **Let go** to flinch. His tail lashes everything in the wedge, which drifts round the room and grows with the discomfort. At 100% it bursts out anyway, far wider, and she throws her tool.
- **Aim.** A lash breaks jars, bats a stray tool to the dentist, scatters her tray, or spins the lamp away or back. Without the tool or the light, she's slower.
- **Point** at a tooth between holds, on her chart or with the keys 1 to 8, to ask for that one first.

There are three appointments, and the browser keeps your best bill for each. R starts again, G turns the guide off, M turns the sound off, and ? shows the help.

The picture, the ribbon, the gauge and the button are wholly in view together, with no scrolling, in any window that's at least 360 wide and 600 tall, and at 800x390. The picture shrinks to make room, and keeps its proportions. The ribbon and the gauge's bar aren't drawn in high contrast.

It's written in Stet, whose pages are experimental. It has only been tried in Chromium.

    stet run --watch                # serves it, and needs Node 22.15 or later
    stet prove --thorough
    stet test --thorough --scripts  # the page's tests and test/picture.mjs need Chromium

## Clicks and taps

- **A double click counts once.** For half a second after a click or a tap closes a dialog, or presses "Next appointment" or "Try again", a press of the mouse or a finger within 40 pixels of that spot does nothing, however long it's kept down. Presses elsewhere, and keys, work at once.
- **A tap counts once,** whatever other finger or key is down, and whichever lifts first. It does just what a click would as the finger lifts, on a tooth, a toolbar button, a tab or a dialog. If a dialog has opened over its control meanwhile, it does nothing.
- **A swipe doesn't count.** That's a finger that slides off its control, even if it comes back, or scrolls the page, or wanders more than 15 pixels, which is Chromium's own limit for a tap. Sliding off the button or the picture doesn't end a hold.

## Asking for a tooth

Click or tap a tooth that needs work on her chart, or press its number. The upper teeth are 1 to 4 from the left, and the lower ones are 5 to 8. The chart marks it, and she turns to it, even if another is half done. She sees it through until it's sound, and then goes back to her own order.

- **A request stands** through flinches and pauses, until that tooth is sound. Pointing at another tooth that needs work replaces it, and pointing at the same one takes it back. A new visit starts with none.
- **Her beak is still the last resort.** While that tooth's tool is out of reach and another tooth's is in reach, she works in her own order, and the chart says which tool the request is waiting for. She turns to it as soon as she has that tool, or has none for any tooth.
- **Pointing works** while he's at rest or a flinch is playing out, even a paused one. It does nothing during a hold, paused or not, behind a dialog, or on a sound tooth.
- **It's free.** It costs nothing, loses none of her work, never starts a hold or ends a pause, and doesn't stop a visit from being unaided. A visit in which you never point goes in her own order throughout.

## The guide

A clear spell can be over before you've reacted to it, so the guide shows what's coming. What it shows for a moment is exactly what happens if you hold on until then and let go, and it never changes how a visit plays.

- **The ribbon** by the gauge shows the next three seconds of a hold, sliding left to the mark for now. Harmful stretches are red and striped, helpful ones are green and dotted, and clear ones are plain. They're ranked as the words over the gauge are, and labeled where there's room. It also marks each pinch, the last tooth, and the outburst with the price of what that breaks.
- **The trail** in the picture shows, in the same colors, where the middle of the wedge's far edge will go in the next second.
- **The last chance** is a hold's last unbroken run of clear or helpful moments that lasts 0.15 s or more, before the outburst. The ribbon frames it in gold, and the words beside it count down. Three soft beats count it in: let go where a fourth would fall, 0.1 s before it ends. Once the last tooth is done there are no more beats.
- **Playing unaided.** G or the toolbar's button turns the whole guide off and on. A visit is unaided if the guide was never on during any of its holds, paused or not. Each appointment keeps its best bill, and also its best unaided one, which its tab shows while the guide is off. A best bill from before there was a guide counts as both.

## The rules that it keeps

These are **proved** about the game's rules, in site/src/rules/ and chair.stet. The page around them is mostly only tested, as the lists further down say.

- **The dentist** chooses one of this visit's teeth that still needs work, as long as there is one. She only uses the right tool, and only if it's in reach at that moment. She falls back on her beak only when no remaining tooth has its tool in reach.
- **A request** is for at most one tooth, and never a sound one. A visit starts with none, only pointing makes one, and it stands until that tooth is sound or you point again. She chooses that tooth, unless its tool is out of reach and she has the tool for another. Then, and whenever there's no request, she chooses in her own order.
- **Pointing** changes nothing in the visit but the request, so it costs nothing and loses none of her work. It works when he's at rest or flinching and the tooth needs work, and at no other time. It never starts a hold, ends a pause or stops a visit from being unaided.
- **Her work.** Once she has leaned in, holding still below 100% always gets work done on the tooth that she has chosen. No other tooth changes, and none does at any other time. A flinch leaves every tooth just as it was. The work that's left on a tooth never grows, and a sound tooth stays sound.
- **Holding.** At rest, a press always starts a hold, however brief it is. While he holds still below 100%, his discomfort rises. In the same direction, a flinch with more discomfort hits all that one with less would.
- **A flinch** comes at once when the last key or finger is lifted from a hold, or when a hold reaches 100%, and at no other time. It starts from where the tail is, uses up all of his discomfort, and does to the room just what was forecast. Nothing else changes the room.
- **An interruption** leaves the visit as it was. Until the next press, he neither flinches nor goes home.
- **A lash** breaks every standing object that it hits, and no other. It fetches just the stray tools that it hits. She loses all the tools that she had if it hits her tray, the one in use if it's an outburst, and otherwise none. The lamp turns round just if it's hit. A lash is called harmless just if it breaks nothing, costs her no tool and doesn't turn the light away.
- **The bill.** A visit starts with a clean one. What's broken stays broken. Each object that's broken in this visit's room is on its bill exactly once, at its own price, and no other object is. Every flinch adds one £4 cup of tea, which stays on it. The items add up to the total, none is negative, and no two read alike.
- **The end.** A visit ends just when the teeth are sound and the last flinch has played out. Whatever has happened, holding on gets there. After that, the bill can't change, and nothing counts as held.
- **The guide's foresight.** For each moment from now to the outburst, it has just the lash and the outcome that come of holding on until then and letting go. It keeps in step with the visit, so a pause freezes it. Turning it on or off changes nothing in the visit, and doesn't interrupt a hold.
- **The ribbon's stretches** cover the next three seconds, or up to the outburst, with no gap. Each moment is rated harmful just if letting go then does harm, and clear just if it does nothing. A breakage has its whole price.
- **The last chance** lasts at least 0.15 s. Letting go is harmless all through it, and where a fourth beat would fall. That it's the whole of the last such spell is only tested. The words round the time left up, so "0.1 s left" can mean as little as 0.01 s.
- **Unaided.** A visit stops being unaided just when the guide is on during a hold, paused or not. Until then the guide has nothing to show, and after that the visit's bill can't change any unaided best.
- **Best bills.** A bill is only saved when its visit is over. An appointment's best is then the smaller of that bill and its old best. So is its unaided best, if the bill is unaided. No other best changes.
- **Indexes and sums** in the page's own code can't go out of range.

The proofs **stop** here:

- They take "hits" as the rules work it out. That this agrees with the picture is only tested.
- They take the tables of prices, names, and each treatment's tool as they're written.
- They say what the rules do with each press, release, pointing, interruption, switch of the guide and tick of the clock. That the page passes on the right ones and no others, in game.stet and the views, is only tested. So are starting a new visit, and that a tick takes 0.01 s.
- They don't cover what a view or the canvas shows, or the browser's storage.
- That a finished visit is saved at all, under its own appointment and with its own total, is only tested. So is that an unaided one is saved as such.
- They assume that the counts of ticks and flinches don't overflow, and don't rule out a panic in Stet's widgets. The one about when a bill is saved rests on Stet's experimental model of a page.

These are **only tested**:

- That a visit with no pointing plays as it did before there were requests, on nine whole visits that were recorded then.
- Which tooth she prefers in her own order, which treatment follows which, how fast she works and his discomfort builds, the pinches and the tail's drift.
- The wedge is drawn over just the points that the lash hits, to within a pixel and a half. Each thing counts as a circle, and is hit just if the wedge touches that.
- Those tables, each appointment's room and verdicts, and that a careful player can make each par without breaking anything. Never letting go doesn't make par, and nor do tiny flinches.
- The rest of the guide: which harm or help is named, the marks for a pinch, the last tooth and the outburst, the trail, the countdown's words and figures, and that the beats come, and stop when they should.
- That the ribbon draws each stretch and mark in its place.
- That the picture, the ribbon, the gauge and the button are in view together, in about 90 sizes of window, with text at its usual size.
- That the picture's labels are larger on a phone, keep clear of each other, and mark her when she only throws her tool.
- What the page shows: the bill, the chart with its numbers and its mark, the gauge, some of her remarks, and sample pixels of the picture, among them the wedge, the tail, each object and the shake.
- The keys, the focus, the pointer and touch, which tooth each points at, that none does behind a dialog, what pauses the game, slow frames, and that each appointment's best bills are stored and shown, including one from before the guide.
- That a double click on an answer, or on a button that starts the next visit, does no more than one click, and so adds nothing to the bill.
- That a tap counts once and a swipe doesn't, while another finger, Space or the mouse holds.
- That the picture is whole again in the next frame after the browser resets its graphics, with the visit unharmed, and that no frame keeps anything from an earlier one. test/picture.mjs does this on the built page.
- That some of the sounds are sent to the speaker when they should be, and that turning the sound off hushes it and sends no more.

What the browser's audio makes of those tones and that hush is **checked by hand**, and so is how the animations move, apart from the shake.

## Where the brief was silent

- Each flinch costs £4 in calming tea. Otherwise the best play would be hundreds of tiny ones.
- With no useful tool in reach she uses her beak, so that a visit can't get stuck.
- The last flinch still has to be let out after the last tooth is done, and it can still break things.
- A hold or a flinch that's cut off, by another window, a dialog or a canceled touch, pauses until the next press. The wedge and the guide stay in view, frozen, and the visit still counts.
- A tool on the wall only beckons when a tooth needs it next.
- During a visit Space holds still, whichever button has the focus, unless a dialog is open. Enter presses the others. A key that was already down presses no button, and when a visit ends the focus moves to the farewell.
- The guide keeps its place on the page while it's off, so that the button doesn't move. Turning it on in another tab turns it on in this one too, which counts if a hold is paused here.
- The ribbon goes on framing the last chance after the last tooth is done.
- A request alone doesn't put a visit under way, so starting again doesn't ask first.
- The notice about a failed save may cover the button on a phone, until it's dismissed.
- A reload loses the visit, and starts again from the checkup. Only the best bills and the settings for the sound and the guide are saved.

## The code

- site/src/rules/ has the game, with no vars or views. Start at `Visit.step` in visit.stet.
- site/src/rules/outlook.stet works out a whole hold as it begins. The ribbon (preview.stet), the trail and the beats all come from that.
- site/src/scene.stet notes when things happened, and site/src/art/ draws the picture from that and the guide's outlook alone.
- site/src/chair.stet turns presses, releases and interruptions into steps of the visit, passes on the pointing, and keeps the guide in step.
- site/src/double_clicks.stet hears each press before any control does. Whatever closes a dialog has to call its `guard_spot`. taps.stet turns a second finger's tap into a click, so a button only needs `on.click`.
- site/src/game.stet has the state and the clock. The files beside it have the views, the words and the sound.

The page uses Stet's look, data_table, tabs, dialog, tooltips, shortcuts and icons. It leaves out toasts, since Dr. Plover's caption already gives the news without covering anything. Space doesn't go through shortcuts, which hears a key go down but not come up.
