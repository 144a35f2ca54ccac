@import "stet/look";
@import "./styles/frame.css";
@import "./styles/map.css";
@import "./styles/toolbars.css";
@import "./styles/findings.css";
@import "./styles/boards.css";
@import "./styles/print.css";

@palette { color: #1d6459; gray: warm }

:root {
  --ink: #1f2a2c;
  --sign-yellow: #ffcb2e;
  --gap-red: #cf3320;
  --signed-green: #1c8a52;
  --access-blue: #1763c6;
  --moss: light-dark(#d3dfb6, #2c3a2c);
  --lift: 0 1px 2px #0002, 0 4px 16px #0002;
}
