<svg xmlns="http://www.w3.org/2000/svg" viewBox="-15 -14 28 28"><rect x="-15" y="-14" width="28" height="28" rx="6" fill="#08344d"/><path d="M10 .6Q7-3.8 2.5-3.9L-1-5.6Q-3-2.6-7-.9L-12.5-4-10.4 0-12.5 4-7 .9C-2 3.8 6 4.6 10 .6" fill="#ff6f61"/><circle cx="6.5" cy="-.7" r=".8" fill="#04141f"/></svg>
