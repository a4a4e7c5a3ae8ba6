@import "stet/look";
@import "./styles/frame.css";
@import "./styles/timeline.css";
@import "./styles/readout.css";
@import "./styles/evidence.css";
@import "./styles/draft.css";
@import "./styles/forms.css";

@palette { color: #35508c; gray: warm; buttons: ink }

:root {
  --font-heading: "Iowan Old Style", "Palatino Linotype", Palatino, Charter, Georgia, serif;
  --font-size: 14px;
  --radius: 6px;

  --paper: light-dark(#f5f0e6, #191614);
  --sheet: light-dark(#fffdf8, #231f1c);
  --rule: light-dark(#e4dccb, #3a342e);
  --ownership: light-dark(#35508c, #93acec);
  --custody: light-dark(#21706a, #6fbdb8);
  --place: light-dark(#8f6410, #d9b45b);
  --alarm: light-dark(#b3261e, #ff9a8f);
  --era: light-dark(#b3261e12, #ff9a8f14);
}

@media print {
  :root { --paper: white; --sheet: white }
}

[data-track="ownership"] { --hue: var(--ownership) }
[data-track="custody"] { --hue: var(--custody) }
[data-track="place"] { --hue: var(--place) }
