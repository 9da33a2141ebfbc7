@import "stet/look";
@import "./screens.css";

@palette { color: #f0b45c; gray: warm }

:root {
  --radius: 14px;
  --font-heading: "Iowan Old Style", "Palatino Linotype", Palatino, Georgia, "Liberation Serif", serif;
  --cream: #fbeed7;
  --dim: #d3b9a0;
  --earth: #1e1416;
  --lamp: #ffcf80;
  --moonlight: #b9c4ff;
}

body { background: var(--earth); color: var(--cream) }

/* Each note and each youngster keeps its colors wherever it's drawn. */
.note-do { --note: #f4978a }
.note-re { --note: #f7c46c }
.note-mi { --note: #a8d58c }
.note-sol { --note: #86c8e6 }
.note-la { --note: #c9a7f0 }

.who-moss { --fur: #a39a86; --belly: #e6dfcb; --quilt: #6f9a58 }
.who-pip { --fur: #e39a52; --belly: #fde6c4; --quilt: #d9603f }
.who-clover { --fur: #ecd3ae; --belly: #fff6e6; --quilt: #d97fa0 }
.who-thimble { --fur: #b9b4c4; --belly: #f1edf4; --quilt: #5f92c9 }
.who-bramble { --fur: #b07a62; --belly: #efd2b4; --quilt: #9468c0 }
.who-wren { --fur: #c99468; --belly: #f7e2c6; --quilt: #dfb23f }

@media (prefers-reduced-motion: reduce) {
  *, ::before, ::after { animation: none !important; transition: none !important }
}
