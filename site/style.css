@import "stet/look";
@import "./layouts.css";

@palette { color: #7b6cf0 }

:root {
  --night: #17152f;
  --panel: #2c2857;
  --dim: #aca6dd;
  --cream: #fff3dc;
  --gold: #ffcf4a;
  --coaster: #e5383b;
  --express: #4fe0d2;
  --scenic: #ff9ccb;
  --pencil: #a9d6ff;
  --blueprint: #17468f;
  --good: #7bf0a2;
  --bad: #ff8b80;
  --bad-panel: #4b2440;
  --radius: 12px;
  --font-sans: ui-rounded, "SF Pro Rounded", "Nunito", "Segoe UI", "Liberation Sans", system-ui, sans-serif;
}

/* Whatever belongs to a branch has its name for a class, and takes its color from this. */
.express { --branch: var(--express); }
.scenic { --branch: var(--scenic); }

html, body { background: var(--night); }

dialog { border: 2px solid #4a4486; background: var(--night); color: var(--cream); }
dialog h2 { color: var(--gold); font-size: 1.35rem; font-style: italic; font-weight: 900; }
dialog footer button { background: var(--panel); }
button.primary { border-color: var(--gold); background: var(--gold); color: var(--night); font-weight: 800; }
