<svg xmlns="http://www.w3.org/2000/svg" viewBox="-14 -14 28 28"><circle r="14" fill="#141a4a"/><path d="M0 -11Q1.5 -1.5 11 0Q1.5 1.5 0 11Q-1.5 1.5 -11 0Q-1.5 -1.5 0 -11" fill="#ffd68a"/></svg>
