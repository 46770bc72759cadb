// Times the package on one of several loads. Each prints a digest of what it saw, so that two
// builds can be compared, and logs its time.

import panes { Canvas, Panel, PointerEvent, Rect, Screen }
import random
import ../demo/script { Watch }

// `watch` is the one that matters. The rest are there to show what tuning for it has cost
// elsewhere.
type Load = watch | tiny | crowd | blinking | deep | huge

fn main() -> u8 {
  args = Env.args()
  load = if args.first() is some(word) { Load.from_name("{word}") } else { Load.watch }
  repeats = if args.get(1) is some(word) { word.to_int() } else { 1 }
  if load is some(chosen) and repeats is some(count) and args.size <= 2 {
    start = Clock.monotonic()
    for seed in 1..=count { Console.print(run(chosen, seed)) }
    Log.line("{(Clock.monotonic() - start).ms()} ms")
    return 0
  }

  Log.line("usage: bench [watch|tiny|crowd|blinking|deep|huge [REPEATS]]")
  2
}

fn run(load: Load, seed: Int) -> Text {
  var rng = random.new(seed)
  match load {
    :watch => watch(seed)
    :tiny => tiny(edit rng)
    :crowd => crowd(edit rng)
    :blinking => blinking(edit rng)
    :deep => deep(edit rng)
    :huge => huge(edit rng)
  }
}

fn digest<Content: Owned>(screen: Screen<Content>) -> Text {
  var hash: u64 = 0
  for color in screen.pixels() { hash = (hash +% u64(color)) *% 0x100_0000_01b3 }
  "{screen.traffic().drawn} drawn, {screen.traffic().copied} copied, picture {hash}"
}

// The demo's hundred windows and two alarm boards, through 100,000 steps.
fn watch(seed: Int) -> Text {
  var played = Watch(1920, 1080, 100, 2, seed)
  for _ in 0..100_000 { played.step() }
  digest(played.room.screen)
}

fn draw(number: Int, edit canvas: Canvas) {
  canvas.outline(canvas.bounds, u32(number))
  canvas.line((0, 0), (canvas.bounds.right, canvas.bounds.bottom), 0xffffff)
}

fn pick(edit rng: random.Rng, panels: [Panel]) -> Panel { panels[rng.below(panels.size)] }

// Many small screens, each of which lasts for a few calls.
fn tiny(edit rng: random.Rng) -> Text {
  var drawn = 0
  for _ in 0..200_000 {
    var screen = Screen(16, 12, 0)
    panel = screen.open(screen.desktop, Rect(2, 2, 6, 5), 1)
    screen.repaint(draw)
    screen.move(panel, rng.below(12), rng.below(9))
    screen.repaint(draw)
    drawn += screen.traffic().drawn
  }

  "{drawn} drawn"
}

// 20,000 small panels side by side on the desktop, which are opened, shuffled and closed.
fn crowd(edit rng: random.Rng) -> Text {
  var screen = Screen(1920, 1080, 0)
  panels = List.filled_by(20_000, number => {
    screen.open(screen.desktop, Rect(rng.below(1920), rng.below(1080), 12, 9), number)
  })

  for _ in 0..2000 {
    panel = pick(edit rng, panels)
    if rng.chance(0.5) { screen.raise(panel) } else { screen.lower(panel) }
    screen.move(panel, rng.below(1920), rng.below(1080))
    if rng.chance(0.01) { screen.invalidate(screen.desktop) }
    screen.repaint(draw)
  }

  for panel in panels[1000..] { screen.close(panel) }
  screen.repaint(draw)
  digest(screen)
}

// 10,000 lamps and the desktop between them all change in each frame, while a window is dragged.
fn blinking(edit rng: random.Rng) -> Text {
  var screen = Screen(1000, 1000, 0)
  lamps = List.filled_by(10_000, number => {
    screen.open(screen.desktop, Rect(number % 100 * 10, number / 100 * 10, 8, 8), number)
  })

  window = screen.open(screen.desktop, Rect(0, 0, 200, 200), 1)
  for _ in 0..100 {
    screen.move(window, rng.below(800), rng.below(800))
    for lamp in lamps { screen.invalidate(lamp) }
    screen.invalidate(screen.desktop)
    screen.repaint(draw)
  }

  digest(screen)
}

// A chain of 20,000 panels, each nested in the last.
fn deep(edit rng: random.Rng) -> Text {
  var screen = Screen(800, 600, 0), chain: List<Panel> = [screen.desktop]
  for number in 0..20_000 {
    step = Int(number % 100 == 0)
    chain.push(screen.open(chain[number], Rect(step, step, 400, 400), number))
  }

  cover = screen.open(screen.desktop, Rect(0, 0, 90, 90), 1)
  for _ in 0..100 {
    screen.move(chain[1], rng.below(500), rng.below(300))
    screen.move(cover, rng.below(700), rng.below(500))
    event = PointerEvent { x: rng.below(800), y: rng.below(600), action: :move }
    if screen.route(event) is some(delivery) { screen.invalidate(delivery.panel) }
    for _ in 0..20 { screen.invalidate(pick(edit rng, chain)) }
    screen.repaint(draw)
  }

  digest(screen)
}

// A few panels that each cover most of a large screen.
fn huge(edit rng: random.Rng) -> Text {
  var screen = Screen(3839, 2160, 0)
  panels = List.filled_by(4, number => screen.open(screen.desktop, Rect(0, 0, 3000, 1800), number))
  for _ in 0..100 {
    panel = pick(edit rng, panels)
    screen.raise(panel)
    screen.move(panel, rng.below(900), rng.below(400))
    screen.repaint(draw)
    screen.scroll(panel, screen.bounds(), rng.between(-3, 3), 0)
    screen.repaint(draw)
  }

  digest(screen)
}
