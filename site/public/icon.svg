<svg xmlns="http://www.w3.org/2000/svg" viewBox="0 0 32 32"><path fill="#c32836" d="M11 2l5 4 5-4-2 10q8 6 10 17-13 4-26 0 2-11 10-17z"/></svg>
