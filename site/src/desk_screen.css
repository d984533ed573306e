.variety { display: inline-flex; align-items: center; gap: 0.6rem; font-weight: 600; --crop-size: 0.8rem }
