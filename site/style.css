@import "stet/look";
@import "./styles/room.css";
@import "./styles/desk.css";
@import "./styles/parchment.css";
@import "./styles/illumination.css";
@import "./styles/dialogs.css";

@palette { color: #d9a932; gray: warm }

:root {
  --serif: "Iowan Old Style", "Palatino Linotype", Palatino, "Book Antiqua", Georgia, serif;
  --font-sans: var(--serif);
  --font-heading: var(--serif);
  --font-size: 17px;
  --radius: 5px;

  --night: #151a2c;
  --candle: #f0e4c6;
  --candle-dim: #bdb39c;
  --vellum: #f5ead0;
  --ink: #20150c;
  --sepia: #6b4a2a;
  --lead: #8d8270;
  --vermilion: #b3311f;
  --lapis: #23479b;
  --verdigris: #27714f;
  --mulberry: #7b2a5c;
  --gold: #e9bf4f;
  --gold-leaf: linear-gradient(135deg, #fff1b0, #e9b93a 28%, #ffe891 48%, #cf9722 72%, #f3cf62);
}

@media (prefers-reduced-motion: reduce) {
  *, *::before, *::after {
    animation-duration: 0s !important;
    animation-delay: 0s !important;
    animation-iteration-count: 1 !important;
    transition-duration: 0s !important;
  }
}
