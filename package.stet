stet 56 sha384:658c0ceddce032c2ec93ad0d6c2df790ca35b82e3f3ce2910de0543e517042ed50e513aa28f6096ac7d51be6bb79e9c1

// The list never leaves the browser. A page has to be allowed its own site, which it's loaded from,
// so the second line takes away the means to send anything there: requests, cookies, and the
// addresses of pictures, links and the page itself (stet doc NEEDS, Pages). Nor can it hand the
// list to another window.
limits site
  may connect to self
  nobody may use Http, Nav, Dom.load, Dom.link, browser.Cookies, browser.Messages

ui site/
