button { min-height: 2.7rem; font-size: 1.15rem; font-weight: bold; }
