<svg xmlns="http://www.w3.org/2000/svg" viewBox="0 0 32 32">
  <rect width="32" height="32" rx="7" fill="#c2452d"/>
  <path d="M9 6h14v4l-5.5 6 5.5 6v4H9v-4l5.5-6L9 10z" fill="#f4efe4"/>
</svg>
