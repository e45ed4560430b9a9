canvas { grid-area: dial; width: 100%; height: auto }
