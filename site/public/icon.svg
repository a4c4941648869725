<svg xmlns="http://www.w3.org/2000/svg" viewBox="-20 0 100 100"><path fill="#4a9f89" d="M22 0h16v4l-3 2v4c16 2 25 11 25 25 0 22-16 38-14 65H14C16 73 0 57 0 35c0-14 9-23 25-25V6l-3-2z"/><path fill="none" stroke="#fff" stroke-opacity=".6" stroke-width="4" stroke-linecap="round" d="M10 36c0-8 4-14 11-16"/></svg>
