#score { display: flex; flex-direction: column; gap: 0.5rem; min-width: 0; outline: none }
header { display: flex; align-items: center; justify-content: space-between }
h2::before { content: ""; display: inline-block; width: 0.8rem; height: 0.8rem; margin-right: 0.5rem; border-radius: 50%; background: var(--tune) }
