.stage { position: relative; border-block: 2px solid var(--brass) }
#stage { position: absolute; inset: 0; width: 100%; height: 100%; user-select: none }
