<svg xmlns="http://www.w3.org/2000/svg" viewBox="0 0 1200 220" width="1200" height="220">
  <!-- The witness stand. -->
  <path d="M436 180v-22q0-14-14-20" fill="none" stroke="#2a2a2e" stroke-width="2.5"/>
  <path d="M423 139l-7-4" stroke="#2a2a2e" stroke-width="7" stroke-linecap="round"/>
  <rect x="304" y="184" width="166" height="36" fill="#6d4529"/>
  <rect x="298" y="178" width="176" height="9" rx="2" fill="#50311c"/>
  <!-- The bench. -->
  <rect x="470" y="136" width="260" height="84" fill="#7b4e2d"/>
  <rect x="462" y="128" width="276" height="11" rx="2" fill="#50311c"/>
  <path d="M484 152h46v70h-46zM542 152h116v70H542zM670 152h46v70h-46z" fill="#6d4529" stroke="#5a381f" stroke-width="2"/>
  <path d="M600 162v32M590 195h20M580 168h40M580 168l-7 15h14zM620 168l-7 15h14z" fill="none" stroke="#d9b558" stroke-width="2" stroke-linejoin="round" stroke-linecap="round"/>
  <path d="M490 120h44v8h-44z" fill="#8e302a"/><path d="M494 113h38v7h-38z" fill="#e9dcbb"/>
  <rect x="664" y="124" width="28" height="4" rx="1" fill="#c08f55"/>
  <!-- The landlord's table. -->
  <rect x="742" y="192" width="200" height="28" fill="#6d4529"/>
  <rect x="736" y="186" width="212" height="9" rx="2" fill="#50311c"/>
  <path d="M884 178h50v8h-50z" fill="#2c3243"/><path d="M888 170h44v8h-44z" fill="#8e302a"/><path d="M886 165h42v5h-42z" fill="#fffdf5"/>
</svg>
