name,kind,junction
Café da Estação,cafe,Restauradores
Pastelaria Figueira,cafe,Praça da Figueira
Café das Arcadas,cafe,Praça do Comércio
Quiosque do Rio,cafe,Ribeira das Naus
Cantina do Cais,cafe,Cais do Sodré
Leitaria do Poeta,cafe,Largo do Chiado
Café do Miradouro,cafe,São Pedro de Alcântara
Esplanada do Sol,cafe,Portas do Sol
Tasca das Flores,cafe,Praça das Flores
Padaria da Graça,cafe,Graça
Café do Adamastor,cafe,Santa Catarina
Chá de Santos,cafe,Santos
Chapelaria do Rossio,shop,Rossio
Luvas e Lenços,shop,Rua do Ouro
Livraria da Colina,shop,Rua Garrett
Mercado das Especiarias,shop,Martim Moniz
Conservas do Tejo,shop,Campo das Cebolas
Retrosaria Madalena,shop,Rua da Madalena
Antiguidades do Príncipe,shop,Príncipe Real
Discos da Avenida,shop,Avenida
Cerâmica de São Paulo,shop,São Paulo
Alfarrabista de São Bento,shop,São Bento
Museu das Ruínas,museum,Largo do Carmo
Museu da Guitarra,museum,Chafariz de Dentro
Museu das Muralhas,museum,Castelo
Museu dos Relicários,museum,São Roque
Museu da Pintura,museum,Janelas Verdes
Tesouro da Sé,museum,Sé
Casa do Azulejo,museum,São Miguel
