# The Manticore Holds Still

A one-button game on a canvas. A manticore is at the dentist's, and is trying very hard to be good. Get his teeth mended, and go home with the smallest bill that you can.

- **Hold** the button, the picture or Space. He keeps still, Dr. Plover works, and his discomfort builds.
- **Let go** to flinch. His tail lashes everything in the wedge, which drifts round the room and grows with the discomfort. At 100% it bursts out anyway, far wider, and she throws her tool.
- **Aim.** A lash breaks jars, bats a stray tool to the dentist, scatters her tray, or spins the lamp away or back. Without the tool or the light, she's slower.

There are three appointments, and the browser keeps your best bill for each. R starts again, M turns the sound off, and ? shows the help.

It's written in Stet, whose pages are experimental. It has only been tried in Chromium.

    stet run --watch                # serves it, and needs Node 22.15 or later
    stet prove --thorough
    stet test --thorough --scripts  # the page's tests need Chromium

## The rules that it keeps

These are **proved**, about the code in site/src/rules/:

- The dentist chooses a tooth that still needs work, as long as there is one. She only uses the right tool, and only if it's in reach. She falls back on her beak only when no remaining tooth has its tool in reach.
- Once she has leaned in, holding still below 100% always moves that tooth on. No other tooth changes.
- A flinch leaves every tooth just as it was. The work that's left on a tooth never grows, and a sound tooth stays sound.
- While he holds still below 100%, the room doesn't change and his discomfort rises. In the same direction, a flinch with more discomfort hits all that one with less would.
- Letting go does just what was forecast. It breaks every standing object that it hits, and no other. Working out where each object lies from the tail is only tested.
- What's broken stays broken. Each broken object is on the bill exactly once, and no other object is.
- The items add up to the total, which is the broken objects' prices and one cup of tea for each flinch. No item is negative.
- A visit never ends with a bad tooth.

These are **only tested**:

- Holding on always finishes a visit.
- Which tooth she prefers, how fast she works, the pinches, the tail's drift, and what a lash does to the tools and the lamp.
- A careful player can make each appointment's par without breaking anything. Never letting go doesn't make par, and nor do tiny flinches.
- What the page shows: the bill, the chart, the gauge, some of her remarks, and sample pixels of the picture.
- The keys, the pointer and touch, pausing, and the saved best bills.

No test listens to the sound, or checks how the animations move.

## Where the brief was silent

- Each flinch costs £4 in calming tea. Otherwise the best play would be hundreds of tiny ones.
- With no useful tool in reach she uses her beak, so that a visit can't get stuck.
- The last flinch still has to be let out after the last tooth is done, and it can still break things.
- A hold that's cut off, by another window, a dialog or a canceled touch, pauses until the next press.
- During a visit Space always holds still, whichever button has the focus. Enter presses the others.
- A reload starts again from the checkup. Only the best bills and the sound setting are saved.

## The code

- site/src/rules/ has the game, with no vars or views. Start at `Visit.step` in visit.stet.
- site/src/scene.stet notes when things happened, and site/src/art/ draws the picture from that alone.
- site/src/game.stet has the state and the clock. The files beside it have the views, the words and the sound.

The page uses Stet's look, data_table, tabs, dialog, tooltips, shortcuts and icons. It leaves out toasts, since Dr. Plover's caption already gives the news without covering anything. Space doesn't go through shortcuts, which hears a key go down but not come up.
