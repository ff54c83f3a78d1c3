@import "stet/look";
@import "./styles/frame.css";
@import "./styles/board.css";
@import "./styles/guests.css";
@import "./styles/slots.css";
@import "./styles/stay.css";
@import "./styles/cards.css";
@import "./styles/form.css";
@import "./styles/media.css";

@palette { color: #12646b; gray: warm }

:root {
  --font-heading: "Iowan Old Style", "Palatino Linotype", Palatino, Georgia, "Liberation Serif", serif;
  --paper: #f7f2e8;
  --sheet: #fffdf8;
  --line: #e3dac8;
  --shade: #6b5a3410;
  --deepest: black;
  --ink-strength: 70%;
  --tile: #0e474d;
  --gold: #dcb765;
  --good: #17693f;
  --poor: #855a00;
  --bad: #b0341c;
}

@media screen and (prefers-color-scheme: dark) {
  :root {
    --paper: #141b1c;
    --sheet: #1c2526;
    --line: #334041;
    --shade: #00000038;
    --deepest: white;
    --ink-strength: 55%;
    --good: #79d6a2;
    --poor: #ecc264;
    --bad: #ff9c85;
  }
}

h1, h2, h3 { margin: 0; font-family: var(--font-heading); letter-spacing: 0 }

/* The look pulls a question's detail up into its title's margin, which the rule above removes. */
dialog h2 + p { margin-top: 0.4rem }

/* Whatever shows a treatment takes these three colors from it. */
[data-treatment] {
  --wash: color-mix(in oklab, var(--hue) 24%, var(--sheet));
  --ink: color-mix(in oklab, var(--hue) var(--ink-strength), var(--deepest));
}
[data-treatment=thermal] { --hue: #0f9ba8 }
[data-treatment=herbal] { --hue: #7d9c22 }
[data-treatment=carbonic] { --hue: #3d7fe6 }
[data-treatment=weight] { --hue: #8a5cd0 }
[data-treatment=mud] { --hue: #a9682c }
[data-treatment=massage] { --hue: #d9527c }
