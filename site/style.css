@import "stet/look";
@palette { color: #8f7bff }

html, body { margin: 0; height: 100%; overflow: hidden; background: #03040a; }
main { position: fixed; inset: 0; display: grid; }
#sky { position: fixed; inset: 0; width: 100%; height: 100%; touch-action: none; }
#stage { position: relative; display: grid; place-items: center; pointer-events: none; }
