# The Manticore Holds Still

This is a one-button game that runs in a browser. A manticore is at the dentist's, and is trying very hard to be good. You keep him still so that Dr. Plover can work, but his discomfort builds, and sooner or later his spiked tail has to lash out. Your job is to get his teeth mended, and go home with the smallest bill that you can.

## Start it

You need Stet, and Node 22.15 or later. Run this at the top of the project, and open http://127.0.0.1:8080.

    stet run --watch

Stet's pages are experimental, and this one has only been tried in Chromium.

## Play a first visit

The page opens on the checkup, which is the first of three appointments. Dr. Plover's chart says "3 teeth to go".

1. **Hold** Space, the button or the picture. She starts scaling, and the gauge fills. The wedge in the picture is where his tail would land. It drifts round the room, and grows with his discomfort.
2. **Let go** after a second or so, while the words over the gauge say "All clear". He flinches at thin air, and the bill reads "Calming tea, 1 cup", at £4.
3. Hold again, for longer. The ribbon by the gauge is part of **the guide**, which shows what's coming, since a clear spell can be over before you've reacted to it. Let go when white or green reaches "now". If you hold on to 100%, the flinch comes anyway, as a far wider **outburst**.
4. Put a flinch to use. Her drill is on the wall, so if the words say "Fetch the drill!", let go and bat it to her. Keep away from her tray and her lamp.
5. When the chart says "Every tooth mended", let the last flinch out somewhere cheap. She stamps the bill, and a model patient keeps it to par, which here is £35.

The tail wobbles differently in each visit, so your bill will be your own. To see what care is worth, have the tests' players try the same checkup. The first picks its moments, and the second never lets go.

    $ stet eval site/src/rules/appointments.stet \
        'play(:checkup, 0, is_good_moment).bill().total' \
        'play(:checkup, 0, _ => false).bill().total'
    play(:checkup, 0, is_good_moment).bill().total => 16
    play(:checkup, 0, _ => false).bill().total => 232

Between holds you can **point** at a tooth, to ask her to see to it first. Click or tap it on her chart, or press its number. The upper teeth are 1 to 4 from the left, and the lower ones are 5 to 8.

R starts again, G turns the guide off and on, M does the same for the sound, and ? shows the help. The toolbar has a button for each.

The rest of the rules are below, sorted by how they're checked. These two commands run the checks, and the second needs Chromium.

    stet prove --thorough
    stet test --thorough --scripts

## What is proved

These rules hold for every way of playing. They're proved of the code in site/src/rules/ and chair.stet. It's also proved that no index or sum in the page's own code can go out of range.

**Holding and flinching.** When he's at rest, a press always starts a hold, however brief it is. His discomfort rises for as long as he holds still below 100%. He flinches at once when the last key or finger is lifted from a hold, or when a hold reaches 100%, and at no other time. The flinch starts from where the tail is, uses up all of his discomfort, and does just what was forecast. In the same direction, a flinch with more discomfort hits all that one with less would.

**The room.** Only a flinch changes the room. It breaks every standing object that it hits and no other, and what's broken stays broken. It bats to her just the stray tools that it hits, and it turns the lamp away, or back, just if it hits that. If it hits her tray, she loses all the tools that she had. Otherwise she loses none, except that an outburst makes her throw the one that she's using. A flinch is called harmless just if it breaks nothing, costs her no tool and doesn't turn the light away.

**Her choice.** As long as one of this visit's teeth needs work, she chooses one that does. She only uses the right tool, and only if it's in reach at that moment. When no remaining tooth has its tool in reach, and only then, she uses her beak, so that a visit can't get stuck.

**Her work.** She takes a moment to lean in. After that, holding still below 100% always gets work done on the tooth that she has chosen. No other tooth changes, and none does at any other time, so a flinch undoes nothing. The work that's left on a tooth never grows, and a sound tooth stays sound.

**Pointing.** Pointing works when he's at rest or a flinch is playing out, even a paused one, and the tooth needs work. It does nothing at any other time, as in a hold, paused or not. It changes nothing but the request, so it costs nothing and loses none of her work. It never starts a hold, ends a pause or stops a visit from being unaided.

**A request.** A visit starts with no request, and only pointing makes one. It's for one tooth, and stands through flinches and pauses until that tooth is sound. Pointing at another tooth replaces it, and pointing at the same one takes it back. She turns to that tooth even if another is half done, unless its tool is out of reach and she has the tool for another. Then, and whenever there's no request, she goes in her own order.

**A pause.** An interruption leaves the visit as it was. Until the next press, he neither flinches nor goes home.

**The bill.** A visit starts with a clean bill. Each object that's broken in its room is on the bill exactly once, at its own price, and no other object is. Every flinch adds a £4 cup of tea, which stays there. Without the tea, the best play would be hundreds of tiny flinches. The items add up to the total, none is negative, and no two read alike.

**The end.** A visit ends just when the teeth are sound and the last flinch has played out, and that flinch can still break things. Whatever has happened, holding on gets there. After that the bill can't change, and nothing counts as held.

**The guide.** For each moment from now to the outburst, the guide knows exactly what comes of holding on until then and letting go. It keeps in step with the visit, so a pause freezes it. Turning it on or off changes nothing in the visit, and doesn't interrupt a hold. The ribbon's stretches cover the next three seconds, or up to the outburst, with no gap. A moment is rated harmful just if letting go then does harm, and clear just if it does nothing. The rest are helpful. A breakage is given with its whole price.

**The last chance.** The guide picks out a last chance to let go before the outburst. It lasts at least 0.15 s, and letting go is harmless all through it. Three soft beats count it in, and the time to let go is where a fourth would fall. That's 0.1 s before it ends, and is harmless too.

**Playing unaided.** A visit stops being unaided just when the guide is on during a hold, paused or not. Until then the guide has nothing to show, and after that the visit's bill can't change any unaided best.

**Best bills.** A bill is only saved when its visit is over. The appointment's best is then the smaller of that bill and its old best. So is its unaided best, if the visit was unaided. No other best changes.

The proofs take "hits" as the rules work it out, and the tables of prices, names and each treatment's tool as they're written. They say what the rules do with each press, release, pointing, interruption, switch of the guide and tick of the clock. They don't say that the page passes on the right ones, and they don't cover the views, the canvas or the browser's storage. They assume that the counts of ticks and flinches don't overflow, and they don't rule out a panic in Stet's widgets. The proof about when a bill is saved rests on Stet's experimental model of a page.

## What is only tested

**How a visit plays.** She's slower without the right tool, and slower without the light. Tests check those speeds, her own order, which treatment follows which, how fast his discomfort builds, the pinches that jolt it, the tail's drift, and the tables that the proofs take as written. They check each appointment's room and verdicts, and that a careful player can make each par without breaking anything. Never letting go doesn't make par, and nor do tiny flinches. Nine whole visits with no pointing are compared with a record of their order, length and bill.

**Hits.** Each thing counts as a circle, and is hit just if the wedge touches that. The wedge is drawn over just the points that a flinch hits, to within a pixel and a half.

**The clock and pauses.** A tick takes 0.01 s, and slow frames slow the game down. Another window, a dialog or a canceled touch interrupts a hold or a flinch. The wedge and the guide then stay in view, and the visit still counts.

**Starting again.** The page asks before it throws away a visit that's under way. A request alone doesn't put a visit under way.

**Keys and the focus.** During a visit Space holds still, whichever button has the focus, unless a dialog is open. Enter presses the other buttons. A key that was already down presses no button, and when a visit ends the focus moves to the farewell. Pointing by key, click or tap reaches the right tooth, and does nothing behind a dialog.

**Double clicks.** A double click counts once, and so adds nothing to the bill. For half a second after a click or a tap closes a dialog, or presses "Next appointment" or "Try again", a press of the mouse or a finger within 40 pixels of that place does nothing, however long it's kept down. Presses elsewhere, and keys, work at once.

**Taps and swipes.** A tap counts once, whatever other finger, key or mouse button is down, and whichever lifts first. As the finger lifts, it does just what a click would, on a tooth, a toolbar button, a tab or a dialog. If a dialog has opened over its control meanwhile, it does nothing. A swipe doesn't count. That's a finger that slides off its control, even if it comes back, or scrolls the page, or wanders too far. Sliding off the button or the picture doesn't end a hold.

**The ribbon and the trail.** The ribbon slides left to now, and draws each stretch in its place. Harmful stretches are red, helpful ones are green, and clear ones are white. Each is named for the most important thing that letting go would do, as the words over the gauge are, and is labeled where there's room. The ribbon also marks each pinch, the last tooth, and the outburst with the price of what that breaks. The trail in the picture shows, in the same colors, where the middle of the wedge's far edge will go in the next second.

**The countdown.** The last chance is the whole of a hold's last unbroken run of clear or helpful moments that's long enough. The ribbon frames it, and the words beside it count down. They round up, so "0.1 s left" can mean as little as 0.01 s. The beats come when they should, and there are no more once the last tooth is done.

**Turning the guide off.** The whole guide goes, but it keeps its place on the page so that the button doesn't move. Turning it on in another tab turns it on in this one too, which counts against playing unaided if a hold is paused here.

**What's saved.** The browser keeps the best bills, and the settings for the sound and the guide. A finished visit is saved under its own appointment, with its own total, and as unaided if it was. An appointment's tab shows its best bill, or its unaided best while the guide is off. A saved bill that doesn't say whether the guide was used counts as both.

**What the page shows.** The chart numbers the teeth, marks the one that's asked for, and says which tool a request is waiting for. The picture's labels are larger on a phone, and keep clear of each other. They mark her, and not her tray, when she only throws her tool. Tests also read back the bill, the gauge, some of her remarks, and sample pixels of the picture, among them the wedge, the tail, each object and the shake. No frame keeps anything from an earlier one. After the browser resets its graphics, the picture is whole again in the next frame, and the visit is unharmed.

**The layout.** The picture, the ribbon, the gauge and the button are wholly in view together, with no scrolling, in any window that's at least 360 wide and 600 tall, and at 800x390. The picture shrinks to make room, and keeps its proportions. Tests try about 90 sizes of window, with text at its usual size.

**Sound.** Tests hear some of the sounds being sent to the speaker when they should be. Turning the sound off hushes it, and sends no more.

## What no test checks

- What the browser's audio makes of the tones and the hush is checked by hand, and so is how the animations move, apart from the shake. One of those is a tool on the wall, which only beckons when a tooth needs it next.
- Harmful stretches are striped, helpful ones are dotted, and the last chance's frame is gold. The ribbon goes on framing it after the last tooth is done.
- The gauge's bar is amber, and turns red at 75%. A test sees it change, but not its colors.
- A finger has wandered too far for a tap after 15 pixels, which is Chromium's own limit. The tests only try well under and well over that.
- A reload loses the visit, and starts again from the checkup.
- The ribbon and the gauge's bar aren't drawn in high contrast.
- The notice about a failed save may cover the button on a phone, until it's dismissed.

## The code

The page is in site/src/, and most files have their tests beside them in a .tests file. helpers.tests has what the page's tests share, and layout.tests tries the sizes of window. test/picture.mjs resets the graphics under the built page.

| Where | What it has |
|-|-|
| rules/ | This is the game, with no vars or views. Start at `Visit.step` in visit.stet. outlook.stet works out a whole hold as it begins, and the ribbon, the trail and the beats all come from that. headline.stet ranks what a flinch does. |
| chair.stet | It turns presses, releases and interruptions into steps of the visit, passes on the pointing, and keeps the guide in step. |
| game.stet | It has the state and the clock. It gets each visit's seed from wobble.stet. |
| input/ | These files hear the keys, the mouse and the fingers. presses.stet shows the way that a press takes. |
| commands.stet | It says what the toolbar's buttons and the shortcut keys do. |
| app.stet | It puts the page together from the views in chart, controls, gauge, guide_view, help, invoice, reception, stage and toolbar. |
| scene.stet and art/ | The scene notes when things happened, and art/ draws the picture from that and the guide's outlook alone. |
| words.stet and remarks.stet | The first has the words for the forecasts, the labels and the chart, and the second has what Dr. Plover says. |
| sound.stet and speaker.stet | The first chooses the tones, and the second plays them. |

site/style.css has the layout, and names at its top the sizes that decide how large the picture is. A view's own styles are in the .css file beside it.

The page uses Stet's look, data_table, tabs, dialog, tooltips, shortcuts and icons. It leaves out toasts, since Dr. Plover's caption already gives the news without covering anything. Space doesn't go through shortcuts, which hears a key go down but not come up.
