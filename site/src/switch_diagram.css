.plot { position: relative; height: 4.6rem; }
canvas { display: block; width: 100%; height: 100%; border-radius: 0.3rem; }
.threshold { position: absolute; inset-block: 0; display: grid; align-items: center; padding-left: 0.3rem; border-left: 1px dashed #ffffff55; font-size: 0.7rem; color: #c9cbe0; white-space: nowrap; }
.lower { translate: -100%; padding: 0 0.2rem 0 0; border-left: none; border-right: 1px dashed #ffffff55; }
