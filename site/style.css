@import "stet/look";

/* Tailwind is here only so that the kinds of screen can have names. The page uses none of its
   classes, so don't give one of ours a name that it has, such as `grid` or `hidden`. */
@import "tailwindcss/utilities" source(none);
@import "./screens.css";

@palette { color: #f4b942; gray: cool }

:root {
  --night: #15132b;
  --ink: #231c33;
  --cream: #fbf1dc;
  --dim: #b9b0d0;
  --gold: #ffcb5c;
  --alarm: #ff5d5d;
  --panel: #241f45;
  --message: #ffffff0d;
  --button-fill: #2c2650;
  /* A button or a row that's under the mouse, or a button on a panel. */
  --raised: #3b3468;
  /* What leads on: a full bar's message, a figure that can be played, and the broom's buttons. */
  --inviting: #43307a;
  --empty-beat: #3d3560;
  --open-window: #6a68a8;
  --font-heading: "Iowan Old Style", "Palatino Linotype", Palatino, Georgia, "Liberation Serif", serif;
  --radius: 10px;
}

/* Each answer has a color, which its tiles, its puffs and its dancer share. */
.voice-0 { --voice: #ffc24b }
.voice-1 { --voice: #4fd6c8 }
.voice-2 { --voice: #ff8fb8 }
.voice-3 { --voice: #7fb2ff }
.voice-4 { --voice: #b5e35f }
.voice-5 { --voice: #c9a0ff }
.voice-6 { --voice: #ff9459 }
.voice-7 { --voice: #f3efe6 }

body, .page {
  background: var(--night);
  color: var(--cream);
}

h1, h2 { font-family: var(--font-heading) }

dialog {
  --border: #4a4277;
  background: var(--panel);
  color: var(--cream);
}

/* A toast keeps to the top, where it covers none of the buttons that play needs. */
.toasts { --toasts-inset: 0.5rem 1rem auto auto }
