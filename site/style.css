@import "stet/look";

@palette { color: #e08a54; gray: warm }

:root {
  --serif: "Iowan Old Style", "Palatino Linotype", Palatino, Georgia, serif;
  --font-heading: var(--serif);
  --radius: 10px;
  --cream: #f6e7d0;
  --clay: #d98452;
  --line: #45342a;
  --raised: #2a1f19;
}

body { background: #1a1310 }

.page { max-width: 84rem; margin: 0 auto; padding: 1rem 1.5rem 3rem; color: var(--cream); background: none }
.page > header { display: flex; gap: 0.5rem; align-items: center; margin-bottom: 1rem }
.page > header hgroup { flex: 1 }

h1 { font-size: 1.75rem; font-weight: 500 }
h2 { font: 500 1.4rem var(--serif) }

main {
  display: grid;
  grid-template:
    "room dial readings" auto
    "room bench bench" 1fr
    / minmax(0, 1fr) 21rem 11rem;
  gap: 0.5rem 1.5rem;
  min-height: clamp(36rem, 100dvh - 7.25rem, 54rem);
}
