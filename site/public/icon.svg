<svg xmlns="http://www.w3.org/2000/svg" viewBox="0 -5 30 30" fill="#1f7a66" fill-opacity="0.65"><path d="M10 1l9 9-9 9-9-9z"/><path d="M20 1l9 9-9 9-9-9z"/></svg>
