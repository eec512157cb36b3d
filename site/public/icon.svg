<svg xmlns="http://www.w3.org/2000/svg" viewBox="0 0 32 32">
  <path d="M1 18v6a15 7 0 0 0 30 0v-6z" fill="#8d1a28"/>
  <ellipse cx="16" cy="18" rx="14.5" ry="7" fill="#f8f0dc" stroke="#c39842"/>
  <ellipse cx="16" cy="11" rx="6" ry="9" transform="rotate(28 16 11)" fill="#f4c542" stroke="#80590a" stroke-width="1.5"/>
</svg>
